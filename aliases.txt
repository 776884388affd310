# An alias table to start from. Each line is SPELLING = CANONICAL-KEY.
# Case is ignored, and a canonical key is always a spelling of itself.

signed off by = Signed-off-by
signed-off by = Signed-off-by
signed-off = Signed-off-by
signoff = Signed-off-by
singed-off-by = Signed-off-by

reviewed by = Reviewed-by
reviewed = Reviewed-by
reviewd-by = Reviewed-by

acked by = Acked-by
acked = Acked-by
ack = Acked-by

tested by = Tested-by
tested = Tested-by

reported by = Reported-by
suggested by = Suggested-by
co-authored by = Co-authored-by
co-developed by = Co-developed-by

# These have no aliases. Listing them fixes their case, and makes them known.
Cc = Cc
Closes = Closes
Fixes = Fixes
Link = Link
