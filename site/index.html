<!doctype html>
<html lang="en">
<head>
  <meta charset="utf-8">
  <meta name="viewport" content="width=device-width, initial-scale=1">
  <title>Cover Letter Coverage</title>
  <meta name="description" content="See which of a job posting’s requirements your cover letter backs with evidence, merely claims or leaves out.">
  %SCRIPTS%
  %STYLES%
</head>
<body></body>
</html>
