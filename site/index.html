<!doctype html>
<html lang="en">
<head>
  <meta charset="utf-8">
  <meta name="viewport" content="width=device-width, initial-scale=1">
  <title>Call Shift Swap Rings</title>
  <meta name="description" content="Finds on-call trades among three, four or five doctors when no direct swap exists.">
  <link rel="icon" href="/logo.svg">
  %SCRIPTS%
  %STYLES%
</head>
<body></body>
</html>
