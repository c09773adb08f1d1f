<!doctype html>
<title>Cup</title>
<link rel="stylesheet" href="style.css">
<h1>Cup</h1>
<p>Holds one serving. For loose leaves, use a <a href="strainer.html">Strainer</a>.
