<!doctype html>
<html lang="en">
<head>
  <meta charset="utf-8">
  <meta name="viewport" content="width=device-width, initial-scale=1">
  <title>Book Number Rescue</title>
  <meta name="description" content="Recover the ISBNs that a spreadsheet damaged, and see which of the books your library holds.">
  %SCRIPTS%
  %STYLES%
</head>
<body></body>
</html>
