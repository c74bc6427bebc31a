<!doctype html>
<html lang="en">
<head>
  <meta charset="utf-8">
  <meta name="viewport" content="width=device-width, initial-scale=1">
  <title>Which Sofa to Photograph</title>
  <meta name="description" content="Find the sofa listings whose borrowed pictures mislead, and plan the studio day that fixes the most.">
  <link rel="icon" href="/icon.svg">
  %SCRIPTS%
  %STYLES%
</head>
<body></body>
</html>
