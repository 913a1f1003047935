<!doctype html>
<html lang="en">
<head>
  <meta charset="utf-8">
  <meta name="viewport" content="width=device-width, initial-scale=1">
  <title>The K Would Like a Word</title>
  <meta name="description" content="Draw a parade route that keeps a silent letter silent, until it has saved enough breath for one enormous sound.">
  <link rel="icon" href="/icon.svg">
  %SCRIPTS%
  %STYLES%
</head>
<body></body>
</html>
