import ./samples { home, site_of }

test "a page has a problem if anything that it needs has one, however indirectly" {
  found = site_of([
    ("a", "<link rel=stylesheet href=a.css>"),
    ("a.css", "@import 'a.css'; @import 'b.css';"),
    ("b.css", "p\{b:url(gone);c:url(broken)\}"),
    ("b", "<a href=broken></a><iframe src=b></iframe><img src=gone>"),
    ("gone", "404"),
    ("broken", "500"),
    ("loop", ">loop"),
  ])
  expect found.problem("{home}/a") == "it needs {home}/broken, which gives an error"
  expect found.problem("{home}/gone") == "it is gone"
  expect found.problem("{home}/b") is none
  expect found.problem("{home}/loop") == "it is behind too many redirects or imports"
}

test "importance goes through redirects, and none is spent on other servers" {
  found = site_of([
    ("start", ">a"),
    ("a", "<a href=old><a href=b><a href=unfetched><a href=//other.example/>"),
    ("old", ">b"),
    ("b", ""),
  ])
  amounts = found.importance(Map.of_pairs([("{home}/start", 4.0)]))
  expect amounts.get("{home}/a") == 4.0 and amounts.get("{home}/b") == 1.0
}

test "a web page can't stand in for a picture" {
  found = site_of([("a", "<img src=lost.png>"), ("lost.png", ">welcome"), ("welcome", "Hello")])
  expect found.problem("{home}/a") == "it needs {home}/lost.png, which was answered with a web page"
}
