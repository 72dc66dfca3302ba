# carryover
Rewrites a first-match rule table when its fields change, and reports the distinctions that can no longer be made.
