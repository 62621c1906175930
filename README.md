# One Story per Order

An HTTP service that turns warehouse and carrier messages about parcels into plain updates about the
things that were ordered.
