// The style sheets that mark links to absent pages. They go by the name in a link's slot, so a
// document is the same size whichever of its links are kept.

// For links in HTML. It doesn't reach into a frame, so each document needs its own.
pub const for_text = `<style>a[href^=not-in-this-pack]{opacity:.7}`
  + `a[href^=not-in-this-pack]::after{content:"[absent]"!important;`
  + `color:#d22;font:10px sans-serif;vertical-align:super}</style>`

// CSS can't add words to a drawing, so there a link is red, struck through and outlined. The last
// rule is for HTML inside a drawing, and `*|href` matches xlink:href too.
pub const for_drawing = `<style xmlns="http://www.w3.org/2000/svg">`
  + `svg a[*|href^=not-in-this-pack]{opacity:.5;outline:1px dashed #d22}`
  + `svg a[*|href^=not-in-this-pack],svg a[*|href^=not-in-this-pack] *`
  + `{text-decoration:line-through}`
  + `a[*|href^=not-in-this-pack] text,text a[*|href^=not-in-this-pack]{fill:#d22!important}`
  + `a[href^=not-in-this-pack]::after{content:"[absent]"}</style>`

// An area of an image map is invisible, so a hidden label follows it, which this shows.
pub const for_area = `<style>area[href^=not-in-this-pack]+span`
  + `{display:inline!important;color:#d22;font:10px sans-serif}</style>`
