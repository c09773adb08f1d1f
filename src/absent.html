<h1>This page is absent</h1>
<p>It wasn't packed, so it needs a connection. <a id="online"></a></p>
<p><a href="index.html">See what is here</a></p>
<script>
  let to = decodeURIComponent(location.search.slice(1));
  if (to[0] == "/") to = document.body.dataset.home + to;
  if (/^https?:/.test(to)) online.href = online.textContent = to + location.hash;
  else online.textContent = to.replace("invalid:", "");
</script>
