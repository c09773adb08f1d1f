<!doctype html>
<title>Teapot</title>
<link rel="stylesheet" href="style.css">
<h1>Teapot</h1>
<p><code>pour</code> fills a <a href="cup.html">Cup</a>, once the <a href="kettle.html">Kettle</a> has boiled.
