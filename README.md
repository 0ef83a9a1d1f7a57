# Vouched community accounts

A membership service for a shared server, where trust flows from founders through members' vouches.
