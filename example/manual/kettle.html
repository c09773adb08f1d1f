<!doctype html>
<title>Kettle</title>
<link rel="stylesheet" href="style.css">
<h1>Kettle</h1>
<p><code>boil</code> heats the water for a <a href="teapot.html">Teapot</a>.
