<!doctype html>
<html lang="en">
<head>
  <meta charset="utf-8">
  <meta name="viewport" content="width=device-width, initial-scale=1">
  <title>The Jar That Whistles</title>
  <meta name="description" content="Rock a two-chambered clay jar, and hear its water make it chirp, warble and draw breath.">
  <meta name="theme-color" content="#17110e">
  <link rel="icon" href="/icon.svg">
  %SCRIPTS%
  %STYLES%
</head>
<body></body>
</html>
