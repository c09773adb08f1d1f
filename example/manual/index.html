<!doctype html>
<title>The tea library: all names</title>
<ul>
  <li><a href="cup.html">tea::Cup</a>
  <li><a href="kettle.html">tea::Kettle</a>
  <li><a href="strainer.html">tea::Strainer</a>
  <li><a href="teapot.html">tea::Teapot</a>
</ul>
