# A radio unit. The downlink goes out over the air, and the uplink goes to the backhaul.
entry downlink payload 1514
entry uplink payload 1506

stage ethernet_in: strip 14, align 4  # The IP header is read in words.
stage compress: strip 40, add 3
stage cipher: align 8, add 2, append 4
stage air_out: add 6, align 4

route downlink -> ethernet_in
route ethernet_in -> cipher 92%
route ethernet_in -> compress 8%
route compress -> cipher
route cipher -> air_out

stage decipher: strip 2, align 8, trim 4
stage tunnel: add 36, align 4
stage ethernet_out: add 14, align 2

route uplink -> decipher
route decipher -> tunnel
route tunnel -> tunnel 5% limit 2  # A packet is in at most three tunnels.
route tunnel -> ethernet_out 95%
