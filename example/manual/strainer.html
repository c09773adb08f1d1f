<!doctype html>
<title>Strainer</title>
<link rel="stylesheet" href="style.css">
<h1>Strainer</h1>
<p>Keeps the leaves out of a <a href="cup.html">Cup</a>.
