<!doctype html>
<html lang="en">
<head>
  <meta charset="utf-8">
  <meta name="viewport" content="width=device-width, initial-scale=1">
  <title>Next Runner Up</title>
  <script>
    // A call that isn't answered by the server itself fails as it would with no signal. This has to
    // come before Stet sees the answer, since Stet takes any 401 or redirect for the session's end,
    // and then reloads at the next link. The header is share/server_mark.stet's.
    {
      const fetchFromAnyone = window.fetch;
      window.fetch = async (request, options) => {
        const answer = await fetchFromAnyone(request, options);
        const isCall = new URL(request.url ?? request, location).pathname.startsWith("/_calls/");
        if (isCall && (answer.redirected || !answer.headers.has("next-runner-up"))) {
          throw new TypeError("Something else answered for the server.");
        }
        return answer;
      };
    }
  </script>
  %SCRIPTS%
  %STYLES%
</head>
<body></body>
</html>
