# fares

Finds the cheapest round trips within a departure window, a return window and a length of stay.
