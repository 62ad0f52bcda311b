# The radio's buffers are too small for the rare path through ipsec. The host's may be larger.
pool rx size 1536 align 64
pool large size 2048 align 64

entry radio payload 1500 pool rx
entry host payload 1500

stage classify
stage ipsec: add 72, append 33
stage ethernet: add 14, append 4

route radio -> classify
route host -> classify
route classify -> ipsec 3%
route classify -> ethernet 97%
route ipsec -> ethernet
