# The Front Office League

An HTTP service for an invented basketball league of trades, salary limits and conditional picks.
