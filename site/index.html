<!doctype html>
<html lang="en">
<head>
  <meta charset="utf-8">
  <meta name="viewport" content="width=device-width, initial-scale=1">
  <title>Subtraction with place blocks</title>
  <meta name="description" content="Practice subtracting the way your child does at school: trade blocks on a mat, and keep the written sum in step.">
  %SCRIPTS%
  %STYLES%
</head>
<body></body>
</html>
