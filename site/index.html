<!doctype html>
<html lang="en" class="dark">
<head>
  <meta charset="utf-8">
  <meta name="viewport" content="width=device-width, initial-scale=1">
  <title>After the Giant Falls</title>
  <meta name="description" content="Tend twelve seedlings under a new hole in the forest roof, and decide which one will close it.">
  %SCRIPTS%
  %STYLES%
</head>
<body></body>
</html>
