<!doctype html>
<html lang="en">
<head>
  <meta charset="utf-8">
  <meta name="viewport" content="width=device-width, initial-scale=1">
  <title>Twelve Tone Matrix Workbench</title>
  <meta name="description" content="Type notes anywhere in a twelve-tone matrix, see what they force, and hear the row forms that fit together.">
  <link rel="icon" href="icon.svg">
  %SCRIPTS%
  %STYLES%
</head>
<body></body>
</html>
