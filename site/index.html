<!doctype html>
<html lang="en">
<head>
  <meta charset="utf-8">
  <meta name="viewport" content="width=device-width, initial-scale=1">
  <title>The Class Photograph</title>
  <meta name="description" content="Invent a class of faces, and see the same people at every reunion from seven to eighty.">
  %SCRIPTS%
  %STYLES%
</head>
<body></body>
</html>
