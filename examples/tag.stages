entry radio payload 1500
stage tag: add 2
stage send: add 14, align 4, append 4
route radio -> send 90%
route radio -> tag 10%
route tag -> send
