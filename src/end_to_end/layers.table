buffer                traffic  offset  size  base alignment
entry in              100.00%      36  1536               2
  copy on in -> s4     20.00%      35  1535               2
  copy on s1 -> s6      4.00%      32  1533               2
  copy on s1 -> s8      4.00%      34  1535               2
  copy on s5 -> s10     4.00%      31  1535               2
  copy on s5 -> s12     4.00%      30  1534               2
  copy on s5 -> s14     4.00%      32  1536               2
  copy on s6 -> s10     4.00%      31  1533               2
  copy on s7 -> s10     4.00%      31  1534               2
  copy on s7 -> s12     4.00%      30  1533               2
  copy on s7 -> s14     4.00%      32  1535               2
  copy on s8 -> s10     4.00%      31  1535               2
  copy on s9 -> s10     4.00%      31  1533               2
  copy on s9 -> s12     4.00%      30  1532               2
  copy on s9 -> s14     4.00%      32  1534               2
  copy on s10 -> s16    4.00%      31  1536               2
  copy on s11 -> s16    4.00%      31  1537               2
  copy on s11 -> s18    4.00%      30  1536               2
  copy on s12 -> s16    4.00%      31  1535               2
  copy on s13 -> s16    4.00%      31  1536               2
  copy on s13 -> s18    4.00%      30  1535               2
  copy on s14 -> s16    4.00%      31  1537               2
  copy on s15 -> s20    4.00%      30  1536               2
  copy on s15 -> s22    4.00%      29  1535               2
  copy on s15 -> s24    4.00%      28  1534               2
  copy on s16 -> s22    4.00%      29  1536               2
  copy on s17 -> s20    4.00%      30  1538               2
  copy on s17 -> s22    4.00%      29  1537               2
  copy on s17 -> s24    4.00%      28  1536               2
  copy on s18 -> s22    4.00%      29  1535               2
  copy on s19 -> s20    4.00%      30  1537               2
  copy on s19 -> s22    4.00%      29  1536               2
  copy on s19 -> s24    4.00%      28  1535               2
  copy on s20 -> s28    4.00%      27  1537               2
  copy on s21 -> s26    4.00%      28  1536               2
  copy on s21 -> s28    4.00%      27  1535               2
  copy on s22 -> s28    4.00%      27  1536               2
  copy on s23 -> s26    4.00%      28  1538               2
  copy on s23 -> s28    4.00%      27  1537               2
  copy on s24 -> s28    4.00%      27  1535               2
  copy on s25 -> s30    4.00%      24  1535               2
  copy on s25 -> s32    4.00%      26  1537               2
  copy on s25 -> s34    4.00%      25  1536               2
  copy on s26 -> s34    4.00%      25  1537               2
  copy on s27 -> s30    4.00%      24  1534               2
  copy on s27 -> s32    4.00%      26  1536               2
  copy on s27 -> s34    4.00%      25  1535               2
  copy on s28 -> s34    4.00%      25  1536               2
  copy on s29 -> s30    4.00%      24  1536               2
  copy on s29 -> s32    4.00%      26  1538               2
  copy on s29 -> s34    4.00%      25  1537               2
  copy on s31 -> s36    4.00%      22  1535               2
  copy on s31 -> s38    4.00%      24  1537               2
  copy on s33 -> s36    4.00%      22  1534               2
  copy on s33 -> s38    4.00%      24  1536               2
  copy on s35 -> s40    4.00%      21  1537               2
  copy on s35 -> s42    4.00%      20  1536               2
  copy on s35 -> s44    4.00%      22  1538               2
  copy on s36 -> s40    4.00%      21  1535               2
  copy on s37 -> s40    4.00%      21  1536               2
  copy on s37 -> s42    4.00%      20  1535               2
  copy on s37 -> s44    4.00%      22  1537               2
  copy on s38 -> s40    4.00%      21  1537               2
  copy on s39 -> s40    4.00%      21  1535               2
  copy on s39 -> s42    4.00%      20  1534               2
  copy on s39 -> s44    4.00%      22  1536               2
  copy on s40 -> s46    4.00%      21  1538               2
  copy on s41 -> s46    4.00%      21  1539               2
  copy on s41 -> s48    4.00%      20  1538               2
  copy on s42 -> s46    4.00%      21  1537               2
  copy on s43 -> s46    4.00%      21  1538               2
  copy on s43 -> s48    4.00%      20  1537               2
  copy on s44 -> s46    4.00%      21  1539               2
  copy on s45 -> s50    4.00%      20  1538               2
  copy on s45 -> s52    4.00%      19  1537               2
  copy on s45 -> s54    4.00%      18  1536               2
  copy on s46 -> s52    4.00%      19  1538               2
  copy on s47 -> s50    4.00%      20  1540               2
  copy on s47 -> s52    4.00%      19  1539               2
  copy on s47 -> s54    4.00%      18  1538               2
  copy on s48 -> s52    4.00%      19  1537               2
  copy on s49 -> s50    4.00%      20  1539               2
  copy on s49 -> s52    4.00%      19  1538               2
  copy on s49 -> s54    4.00%      18  1537               2
  copy on s50 -> s58    4.00%      17  1539               2
  copy on s51 -> s56    4.00%      18  1538               2
  copy on s51 -> s58    4.00%      17  1537               2
  copy on s52 -> s58    4.00%      17  1538               2
  copy on s53 -> s56    4.00%      18  1540               2
  copy on s53 -> s58    4.00%      17  1539               2
  copy on s54 -> s58    4.00%      17  1537               2
  copy on s55 -> s60    4.00%      14  1537               2
  copy on s55 -> s62    4.00%      16  1539               2
  copy on s55 -> s64    4.00%      15  1538               2
  copy on s56 -> s64    4.00%      15  1539               2
  copy on s57 -> s60    4.00%      14  1536               2
  copy on s57 -> s62    4.00%      16  1538               2
  copy on s57 -> s64    4.00%      15  1537               2
  copy on s58 -> s64    4.00%      15  1538               2
  copy on s59 -> s60    4.00%      14  1538               2
  copy on s59 -> s62    4.00%      16  1540               2
  copy on s59 -> s64    4.00%      15  1539               2
  copy on s61 -> s66    4.00%      12  1537               2
  copy on s61 -> s68    4.00%      14  1539               2
  copy on s63 -> s66    4.00%      12  1536               2
  copy on s63 -> s68    4.00%      14  1538               2
  copy on s65 -> s70    4.00%      11  1539               2
  copy on s65 -> s72    4.00%      10  1538               2
  copy on s65 -> s74    4.00%      12  1540               2
  copy on s66 -> s70    4.00%      11  1537               2
  copy on s67 -> s70    4.00%      11  1538               2
  copy on s67 -> s72    4.00%      10  1537               2
  copy on s67 -> s74    4.00%      12  1539               2
  copy on s68 -> s70    4.00%      11  1539               2
  copy on s69 -> s70    4.00%      11  1537               2
  copy on s69 -> s72    4.00%      10  1536               2
  copy on s69 -> s74    4.00%      12  1538               2
  copy on s70 -> s76    4.00%       9  1538               2
  copy on s71 -> s75    4.00%       8  1538               2
  copy on s71 -> s76    4.00%       9  1539               2
  copy on s71 -> s77    4.00%      10  1540               2
  copy on s71 -> s78    4.00%       8  1538               2
  copy on s72 -> s76    4.00%       9  1537               2
  copy on s73 -> s75    4.00%       8  1537               2
  copy on s73 -> s76    4.00%       9  1538               2
  copy on s73 -> s77    4.00%      10  1539               2
  copy on s73 -> s78    4.00%       8  1537               2
  copy on s74 -> s76    4.00%       9  1539               2
  copy on s75 -> s82    4.00%       7  1537               2
  copy on s76 -> s82    4.00%       7  1538               2
  copy on s77 -> s82    4.00%       7  1539               2
  copy on s78 -> s82    4.00%       7  1537               2
  copy on s79 -> s80    4.00%       8  1539               2
  copy on s79 -> s81    4.00%       6  1537               2
  copy on s79 -> s82    4.00%       7  1538               2
  copy on s79 -> s83    4.00%       8  1539               2
  copy on s79 -> s84    4.00%       6  1537               2
  copy on s80 -> s88    4.00%       5  1539               2
  copy on s81 -> s88    4.00%       5  1537               2
  copy on s82 -> s88    4.00%       5  1538               2
  copy on s83 -> s88    4.00%       5  1539               2
  copy on s84 -> s88    4.00%       5  1537               2
  copy on s85 -> s90    4.00%       2  1537               2
  copy on s85 -> s92    4.00%       4  1539               2
  copy on s85 -> s93    4.00%       2  1537               2
  copy on s86 -> s94    4.00%       3  1539               2
  copy on s87 -> s94    4.00%       3  1537               2
  copy on s88 -> s94    4.00%       3  1538               2
  copy on s89 -> s94    4.00%       3  1539               2
  copy on s91 -> s96    4.00%       0  1537               2
  copy on s91 -> s98    4.00%       2  1539               2
