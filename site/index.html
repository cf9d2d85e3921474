<!doctype html>
<html lang="en">
<head>
  <meta charset="utf-8">
  <meta name="viewport" content="width=device-width, initial-scale=1">
  <meta name="description" content="Check a striped cloth against the loom, before any thread is wound.">
  <link rel="icon" href="/icon.svg">
  <title>Ordito · Wool weaving order</title>
  %SCRIPTS%
  %STYLES%
</head>
<body></body>
</html>
