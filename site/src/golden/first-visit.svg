<svg xmlns="http://www.w3.org/2000/svg" id="artwork" stroke-linecap="round" stroke-linejoin="round" viewBox="0 0 4800 3000"><metadata id="stitched-clouds">{"picture":{"puffs":[{"center":{"x":1775,"y":1611},"radius":107},{"center":{"x":1875,"y":1503},"radius":138},{"center":{"x":2017,"y":1565},"radius":120},{"center":{"x":2129,"y":1430},"radius":162},{"center":{"x":2344,"y":1511},"radius":215},{"center":{"x":2449,"y":1252},"radius":247},{"center":{"x":2611,"y":1462},"radius":188},{"center":{"x":2763,"y":1291},"radius":186},{"center":{"x":2903,"y":1482},"radius":193},{"center":{"x":3111,"y":1491},"radius":152},{"center":{"x":3206,"y":1611},"radius":85},{"center":{"x":3655,"y":2031},"radius":114},{"center":{"x":3816,"y":1994},"radius":159},{"center":{"x":4018,"y":1910},"radius":203},{"center":{"x":4241,"y":1853},"radius":171},{"center":{"x":4404,"y":1958},"radius":149},{"center":{"x":3375,"y":873},"radius":82},{"center":{"x":3477,"y":775},"radius":150},{"center":{"x":3646,"y":693},"radius":150},{"center":{"x":3846,"y":592},"radius":223},{"center":{"x":4075,"y":713},"radius":188},{"center":{"x":4236,"y":801},"radius":112},{"center":{"x":310,"y":1866},"radius":113},{"center":{"x":475,"y":1819},"radius":166},{"center":{"x":678,"y":1803},"radius":167},{"center":{"x":757,"y":1591},"radius":201},{"center":{"x":960,"y":1696},"radius":169},{"center":{"x":1117,"y":1792},"radius":126}],"sun":{"x":1900,"y":450}},"line":"Every morning, the sun got out her sewing.","has_shadows":true}</metadata><clipPath id="page"><rect width="4800" height="3000"/></clipPath><g clip-path="url(#page)"><linearGradient id="sky" x2="0" y2="1"><stop offset="0" stop-color="#2f74b5"/><stop offset="0.5" stop-color="#5ca3d5"/><stop offset="0.88" stop-color="#c1e3ea"/></linearGradient><radialGradient id="glow"><stop offset="0" stop-opacity="0.85" stop-color="#fff6ce"/><stop offset="0.16" stop-opacity="0.38" stop-color="#fff6ce"/><stop offset="0.45" stop-opacity="0.12" stop-color="#fff6ce"/><stop offset="1" stop-opacity="0" stop-color="#fff6ce"/></radialGradient><rect fill="url(#sky)" width="4800" height="3000"/><circle r="2000" fill="url(#glow)" cx="1900" cy="450"/><path class="shadows" fill="#1c2a66" fill-opacity="0.15" d="M1882 1613L1751 10049L872 9995L2 9861L1670 1590ZM2012 1488L2932 9994L1672 10047L417 9935L1739 1482ZM2134 1540L3918 9835L2902 9998L1874 10050L1897 1565ZM2279 1368L5561 9325L4084 9798L2551 10028L1967 1441ZM2523 1392L7196 8457L5606 9306L3885 9843L2134 1555ZM2611 1065L9158 6734L7323 8372L5131 9490L2216 1335ZM2747 1332L8549 7375L7419 8305L6161 9053L2443 1545ZM2871 1139L9727 6008L8775 7150L7659 8131L2614 1403ZM3022 1330L9454 6375L8591 7334L7607 8169L2748 1597ZM3199 1367L9743 5987L9180 6708L8551 7372L3001 1596ZM3259 1545L9377 6472L9075 6828L8756 7170L3147 1672ZM3727 1943L9334 6524L9033 6875L8714 7212L3575 2112ZM3908 1864L9749 5978L9375 6474L8970 6944L3708 2111ZM4120 1734L10209 5258L9804 5898L9349 6505L3890 2068ZM4320 1701L10427 4859L10134 5385L9809 5891L4144 1994ZM4474 1827L10366 4977L10124 5403L9861 5815L4321 2082ZM3393 793L11256 2599L11128 3096L10973 3586L3348 951ZM3493 626L11442 1503L11302 2388L11081 3255L3433 918ZM3654 543L11486 959L11408 1773L11261 2578L3613 839ZM3837 369L11492 50L11475 1149L11332 2238L3804 811ZM4081 525L11494 780L11431 1602L11297 2416L4036 897ZM4247 690L11450 1425L11393 1876L11315 2325L4214 911ZM390 1946L-4920 7206L-5269 6835L-5598 6445L239 1778ZM600 1929L-4440 7659L-5023 7101L-5557 6496L370 1690ZM812 1903L-3855 8134L-4535 7574L-5160 6955L565 1680ZM916 1714L-3997 8025L-4894 7232L-5685 6334L634 1432ZM1105 1783L-3018 8695L-3882 8114L-4677 7443L837 1580ZM1231 1846L-2250 9107L-2938 8742L-3594 8322L1014 1720Z"/><g class="sun" transform="translate(1900 450)"><path stroke-width="18" d="M235 -30L350 0L235 30Z" transform="rotate(0)" fill="#ffd14d" stroke="#ffd14d"/><path stroke-width="18" d="M235 -20L298 0L235 20Z" transform="rotate(22.5)" fill="#ffd14d" stroke="#ffd14d"/><path stroke-width="18" d="M235 -30L350 0L235 30Z" transform="rotate(45)" fill="#ffd14d" stroke="#ffd14d"/><path stroke-width="18" d="M235 -20L298 0L235 20Z" transform="rotate(67.5)" fill="#ffd14d" stroke="#ffd14d"/><path stroke-width="18" d="M235 -30L350 0L235 30Z" transform="rotate(90)" fill="#ffd14d" stroke="#ffd14d"/><path stroke-width="18" d="M235 -20L298 0L235 20Z" transform="rotate(112.5)" fill="#ffd14d" stroke="#ffd14d"/><path stroke-width="18" d="M235 -30L350 0L235 30Z" transform="rotate(135)" fill="#ffd14d" stroke="#ffd14d"/><path stroke-width="18" d="M235 -20L298 0L235 20Z" transform="rotate(157.5)" fill="#ffd14d" stroke="#ffd14d"/><path stroke-width="18" d="M235 -30L350 0L235 30Z" transform="rotate(180)" fill="#ffd14d" stroke="#ffd14d"/><path stroke-width="18" d="M235 -20L298 0L235 20Z" transform="rotate(202.5)" fill="#ffd14d" stroke="#ffd14d"/><path stroke-width="18" d="M235 -30L350 0L235 30Z" transform="rotate(225)" fill="#ffd14d" stroke="#ffd14d"/><path stroke-width="18" d="M235 -20L298 0L235 20Z" transform="rotate(247.5)" fill="#ffd14d" stroke="#ffd14d"/><path stroke-width="18" d="M235 -30L350 0L235 30Z" transform="rotate(270)" fill="#ffd14d" stroke="#ffd14d"/><path stroke-width="18" d="M235 -20L298 0L235 20Z" transform="rotate(292.5)" fill="#ffd14d" stroke="#ffd14d"/><path stroke-width="18" d="M235 -30L350 0L235 30Z" transform="rotate(315)" fill="#ffd14d" stroke="#ffd14d"/><path stroke-width="18" d="M235 -20L298 0L235 20Z" transform="rotate(337.5)" fill="#ffd14d" stroke="#ffd14d"/><circle stroke-width="12" r="190" fill="#ffd14d" stroke="#eda52b"/><circle r="138" fill-opacity="0.22" stroke-width="10" fill="#eda52b" stroke="#eda52b"/><path d="M-152 -62A164 164 0 0 1 -50 -156" fill="none" stroke="#fff8dc" stroke-width="14"/><path d="M-42 -42h0M42 -42h0M-42 42h0M42 42h0" stroke="#a85a1c" stroke-width="42"/><path d="M-42 -42L42 42M42 -42L-42 42" stroke="#fff8e6" stroke-width="17"/></g><pattern id="dots" width="110" height="110" patternUnits="userSpaceOnUse"><path d="M27 27h0M82 82h0" stroke="#ffffff" stroke-opacity="0.3" stroke-width="18"/></pattern><pattern id="gingham" width="96" height="96" patternUnits="userSpaceOnUse" patternTransform="rotate(35)"><rect width="96" height="48" fill="#ffffff" fill-opacity="0.08"/><rect width="48" height="96" fill="#ffffff" fill-opacity="0.08"/></pattern><path d="M0 2480Q520 2330 1150 2480T2450 2490T3700 2470T4800 2440V3000H0Z" fill="#90c2a1"/><path fill="url(#dots)" d="M0 2480Q520 2330 1150 2480T2450 2490T3700 2470T4800 2440V3000H0Z"/><path d="M0 2640Q700 2500 1500 2640T3100 2640Q4000 2440 4800 2600V3000H0Z" fill="#64a66e"/><path fill="url(#gingham)" d="M0 2640Q700 2500 1500 2640T3100 2640Q4000 2440 4800 2600V3000H0Z"/><g transform="translate(3980 2610)"><path d="M60 -200v-110h46v110Z" fill="#fff4dd"/><rect x="-140" y="-170" width="280" height="170" rx="10" fill="#fff4dd"/><path d="M-185 -155L0 -310L185 -155ZM-95 0v-80a36 36 0 0 1 72 0v80Z" fill="#c9503c"/><rect x="25" y="-118" width="72" height="66" rx="8" fill="#4b6f96"/><path d="M61 -118v66M25 -85h72" stroke-width="8" stroke="#fff4dd"/></g><g transform="translate(4330 2600) scale(1)"><ellipse cy="-185" rx="88" ry="125" fill="#275f45"/><path d="M0 0V-70" stroke-width="20" stroke="#275f45"/><path d="M0 -80V-245M-42 -160L0 -118L42 -160M-30 -210L0 -180L30 -210" fill="none" stroke-width="10" stroke="#64a66e"/></g><g transform="translate(4500 2630) scale(0.7)"><ellipse cy="-185" rx="88" ry="125" fill="#275f45"/><path d="M0 0V-70" stroke-width="20" stroke="#275f45"/><path d="M0 -80V-245M-42 -160L0 -118L42 -160M-30 -210L0 -180L30 -210" fill="none" stroke-width="10" stroke="#64a66e"/></g><g transform="translate(330 2690) scale(1.15)"><ellipse cy="-185" rx="88" ry="125" fill="#275f45"/><path d="M0 0V-70" stroke-width="20" stroke="#275f45"/><path d="M0 -80V-245M-42 -160L0 -118L42 -160M-30 -210L0 -180L30 -210" fill="none" stroke-width="10" stroke="#64a66e"/></g><g transform="translate(560 2680) scale(0.8)"><ellipse cy="-185" rx="88" ry="125" fill="#275f45"/><path d="M0 0V-70" stroke-width="20" stroke="#275f45"/><path d="M0 -80V-245M-42 -160L0 -118L42 -160M-30 -210L0 -180L30 -210" fill="none" stroke-width="10" stroke="#64a66e"/></g><path d="M0 2700Q600 2620 1400 2700T3200 2730T4800 2740V3000H0Z" fill="#36764f"/><g id="clouds"><g class="cloud"><clipPath id="cloud-0"><path d="M2204 1287A247 247 0 0 1 2371 1018A247 247 0 0 1 2665 1133A186 186 0 0 1 2855 1129A186 186 0 0 1 2949 1295A193 193 0 0 1 3047 1353A152 152 0 0 1 3213 1378A152 152 0 0 1 3254 1541A85 85 0 0 1 3288 1634A85 85 0 0 1 3210 1696A85 85 0 0 1 3127 1642A152 152 0 0 1 3035 1623A193 193 0 0 1 2884 1674A193 193 0 0 1 2745 1593A188 188 0 0 1 2524 1629A215 215 0 0 1 2323 1725A215 215 0 0 1 2145 1591A162 162 0 0 1 2134 1592A120 120 0 0 1 2040 1683A120 120 0 0 1 1919 1634A138 138 0 0 1 1878 1641A107 107 0 0 1 1768 1718A107 107 0 0 1 1669 1627A107 107 0 0 1 1737 1511A138 138 0 0 1 1817 1378A138 138 0 0 1 1969 1402A162 162 0 0 1 2057 1285A162 162 0 0 1 2204 1287Z"/></clipPath><path d="M2204 1287A247 247 0 0 1 2371 1018A247 247 0 0 1 2665 1133A186 186 0 0 1 2855 1129A186 186 0 0 1 2949 1295A193 193 0 0 1 3047 1353A152 152 0 0 1 3213 1378A152 152 0 0 1 3254 1541A85 85 0 0 1 3288 1634A85 85 0 0 1 3210 1696A85 85 0 0 1 3127 1642A152 152 0 0 1 3035 1623A193 193 0 0 1 2884 1674A193 193 0 0 1 2745 1593A188 188 0 0 1 2524 1629A215 215 0 0 1 2323 1725A215 215 0 0 1 2145 1591A162 162 0 0 1 2134 1592A120 120 0 0 1 2040 1683A120 120 0 0 1 1919 1634A138 138 0 0 1 1878 1641A107 107 0 0 1 1768 1718A107 107 0 0 1 1669 1627A107 107 0 0 1 1737 1511A138 138 0 0 1 1817 1378A138 138 0 0 1 1969 1402A162 162 0 0 1 2057 1285A162 162 0 0 1 2204 1287Z" fill="#bdc8e2"/><g clip-path="url(#cloud-0)"><path d="M2204 1287A247 247 0 0 1 2371 1018A247 247 0 0 1 2665 1133A186 186 0 0 1 2855 1129A186 186 0 0 1 2949 1295A193 193 0 0 1 3047 1353A152 152 0 0 1 3213 1378A152 152 0 0 1 3254 1541A85 85 0 0 1 3288 1634A85 85 0 0 1 3210 1696A85 85 0 0 1 3127 1642A152 152 0 0 1 3035 1623A193 193 0 0 1 2884 1674A193 193 0 0 1 2745 1593A188 188 0 0 1 2524 1629A215 215 0 0 1 2323 1725A215 215 0 0 1 2145 1591A162 162 0 0 1 2134 1592A120 120 0 0 1 2040 1683A120 120 0 0 1 1919 1634A138 138 0 0 1 1878 1641A107 107 0 0 1 1768 1718A107 107 0 0 1 1669 1627A107 107 0 0 1 1737 1511A138 138 0 0 1 1817 1378A138 138 0 0 1 1969 1402A162 162 0 0 1 2057 1285A162 162 0 0 1 2204 1287Z" fill="#eaedf5" transform="translate(-30 -54)"/></g><g fill="none" stroke-width="9" stroke="#8c9cc0"><path class="folds" d="M2524 1629A215 215 0 0 0 2551 1453M2145 1591A215 215 0 0 1 2152 1414M2949 1295A193 193 0 0 0 2793 1324"/><path class="outline" d="M2204 1287A247 247 0 0 1 2371 1018A247 247 0 0 1 2665 1133A186 186 0 0 1 2855 1129A186 186 0 0 1 2949 1295A193 193 0 0 1 3047 1353A152 152 0 0 1 3213 1378A152 152 0 0 1 3254 1541A85 85 0 0 1 3288 1634A85 85 0 0 1 3210 1696A85 85 0 0 1 3127 1642A152 152 0 0 1 3035 1623A193 193 0 0 1 2884 1674A193 193 0 0 1 2745 1593A188 188 0 0 1 2524 1629A215 215 0 0 1 2323 1725A215 215 0 0 1 2145 1591A162 162 0 0 1 2134 1592A120 120 0 0 1 2040 1683A120 120 0 0 1 1919 1634A138 138 0 0 1 1878 1641A107 107 0 0 1 1768 1718A107 107 0 0 1 1669 1627A107 107 0 0 1 1737 1511A138 138 0 0 1 1817 1378A138 138 0 0 1 1969 1402A162 162 0 0 1 2057 1285A162 162 0 0 1 2204 1287Z"/></g><g fill="none"><path stroke="#ffffff" stroke-width="96" stroke-opacity="0.1" d="M2840 1120L2871 1138M2797 1107L2832 1117M2753 1104L2789 1106M2709 1112L2744 1105M2581 1042L2609 1063M2543 1023L2574 1038M2502 1010L2535 1019M2459 1004L2494 1008M2417 1006L2451 1004M2375 1015L2408 1007M2335 1032L2366 1018M2298 1055L2327 1036M2267 1084L2292 1060M2240 1118L2261 1090M2220 1156L2236 1125M2207 1197L2217 1164M2201 1240L2205 1205M2203 1283L2201 1248M2168 1272L2201 1284M2125 1267L2160 1270M2081 1274L2116 1268M2042 1292L2073 1277M2008 1320L2034 1297M1984 1357L2003 1327M1969 1398L1980 1364M1940 1380L1967 1399M1901 1366L1932 1376M1860 1365L1893 1365M1820 1375L1852 1366M1785 1397L1812 1379M1758 1428L1779 1403M1741 1466L1754 1435M1703 1530L1733 1512M1677 1565L1697 1536"/><path stroke="#ffffff" stroke-width="54" stroke-opacity="0.22" d="M2840 1120L2871 1138M2797 1107L2832 1117M2753 1104L2789 1106M2709 1112L2744 1105M2581 1042L2609 1063M2543 1023L2574 1038M2502 1010L2535 1019M2459 1004L2494 1008M2417 1006L2451 1004M2375 1015L2408 1007M2335 1032L2366 1018M2298 1055L2327 1036M2267 1084L2292 1060M2240 1118L2261 1090M2220 1156L2236 1125M2207 1197L2217 1164M2201 1240L2205 1205M2203 1283L2201 1248M2168 1272L2201 1284M2125 1267L2160 1270M2081 1274L2116 1268M2042 1292L2073 1277M2008 1320L2034 1297M1984 1357L2003 1327M1969 1398L1980 1364M1940 1380L1967 1399M1901 1366L1932 1376M1860 1365L1893 1365M1820 1375L1852 1366M1785 1397L1812 1379M1758 1428L1779 1403M1741 1466L1754 1435M1703 1530L1733 1512M1677 1565L1697 1536"/><path class="binding" stroke="#ffffff" stroke-width="20" d="M2840 1120L2871 1138M2797 1107L2832 1117M2753 1104L2789 1106M2709 1112L2744 1105M2581 1042L2609 1063M2543 1023L2574 1038M2502 1010L2535 1019M2459 1004L2494 1008M2417 1006L2451 1004M2375 1015L2408 1007M2335 1032L2366 1018M2298 1055L2327 1036M2267 1084L2292 1060M2240 1118L2261 1090M2220 1156L2236 1125M2207 1197L2217 1164M2201 1240L2205 1205M2203 1283L2201 1248M2168 1272L2201 1284M2125 1267L2160 1270M2081 1274L2116 1268M2042 1292L2073 1277M2008 1320L2034 1297M1984 1357L2003 1327M1969 1398L1980 1364M1940 1380L1967 1399M1901 1366L1932 1376M1860 1365L1893 1365M1820 1375L1852 1366M1785 1397L1812 1379M1758 1428L1779 1403M1741 1466L1754 1435M1703 1530L1733 1512M1677 1565L1697 1536"/><path stroke="#5a6483" stroke-width="16" transform="translate(1 3)" d="M2840 1120L2839 1169M2797 1107L2808 1154M2753 1104L2774 1147M2709 1112L2740 1149M2581 1042L2574 1090M2543 1023L2545 1071M2502 1010L2512 1057M2459 1004L2477 1049M2417 1006L2442 1047M2375 1015L2406 1051M2335 1032L2372 1062M2298 1055L2341 1078M2267 1084L2312 1099M2240 1118L2288 1125M2220 1156L2268 1155M2207 1197L2254 1188M2201 1240L2246 1222M2203 1283L2244 1258M2168 1272L2175 1319M2125 1267L2144 1311M2081 1274L2111 1311M2042 1292L2080 1320M2008 1320L2053 1337M1984 1357L2031 1361M1969 1398L2016 1389M1940 1380L1933 1427M1901 1366L1908 1413M1860 1365L1880 1407M1820 1375L1852 1410M1785 1397L1826 1421M1758 1428L1804 1439M1741 1466L1788 1463M1703 1530L1744 1554M1677 1565L1724 1571"/><path class="lining" stroke="#aab3c6" stroke-width="14" d="M2840 1120L2839 1169M2797 1107L2808 1154M2753 1104L2774 1147M2709 1112L2740 1149M2581 1042L2574 1090M2543 1023L2545 1071M2502 1010L2512 1057M2459 1004L2477 1049M2417 1006L2442 1047M2375 1015L2406 1051M2335 1032L2372 1062M2298 1055L2341 1078M2267 1084L2312 1099M2240 1118L2288 1125M2220 1156L2268 1155M2207 1197L2254 1188M2201 1240L2246 1222M2203 1283L2244 1258M2168 1272L2175 1319M2125 1267L2144 1311M2081 1274L2111 1311M2042 1292L2080 1320M2008 1320L2053 1337M1984 1357L2031 1361M1969 1398L2016 1389M1940 1380L1933 1427M1901 1366L1908 1413M1860 1365L1880 1407M1820 1375L1852 1410M1785 1397L1826 1421M1758 1428L1804 1439M1741 1466L1788 1463M1703 1530L1744 1554M1677 1565L1724 1571"/><path stroke="#ffffff" stroke-width="6" stroke-dasharray="0 8 22 60" d="M2840 1120L2839 1169M2797 1107L2808 1154M2753 1104L2774 1147M2709 1112L2740 1149M2581 1042L2574 1090M2543 1023L2545 1071M2502 1010L2512 1057M2459 1004L2477 1049M2417 1006L2442 1047M2375 1015L2406 1051M2335 1032L2372 1062M2298 1055L2341 1078M2267 1084L2312 1099M2240 1118L2288 1125M2220 1156L2268 1155M2207 1197L2254 1188M2201 1240L2246 1222M2203 1283L2244 1258M2168 1272L2175 1319M2125 1267L2144 1311M2081 1274L2111 1311M2042 1292L2080 1320M2008 1320L2053 1337M1984 1357L2031 1361M1969 1398L2016 1389M1940 1380L1933 1427M1901 1366L1908 1413M1860 1365L1880 1407M1820 1375L1852 1410M1785 1397L1826 1421M1758 1428L1804 1439M1741 1466L1788 1463M1703 1530L1744 1554M1677 1565L1724 1571"/></g></g><g class="cloud"><clipPath id="cloud-1"><path d="M4191 2016A203 203 0 0 1 3938 2096A159 159 0 0 1 3723 2123A114 114 0 0 1 3583 2119A114 114 0 0 1 3552 1983A114 114 0 0 1 3676 1919A159 159 0 0 1 3829 1836A203 203 0 0 1 3951 1719A203 203 0 0 1 4119 1734A171 171 0 0 1 4284 1688A171 171 0 0 1 4406 1809A149 149 0 0 1 4552 1938A149 149 0 0 1 4446 2101A149 149 0 0 1 4269 2022A171 171 0 0 1 4191 2016Z"/></clipPath><path d="M4191 2016A203 203 0 0 1 3938 2096A159 159 0 0 1 3723 2123A114 114 0 0 1 3583 2119A114 114 0 0 1 3552 1983A114 114 0 0 1 3676 1919A159 159 0 0 1 3829 1836A203 203 0 0 1 3951 1719A203 203 0 0 1 4119 1734A171 171 0 0 1 4284 1688A171 171 0 0 1 4406 1809A149 149 0 0 1 4552 1938A149 149 0 0 1 4446 2101A149 149 0 0 1 4269 2022A171 171 0 0 1 4191 2016Z" fill="#bdc8e2"/><g clip-path="url(#cloud-1)"><path d="M4191 2016A203 203 0 0 1 3938 2096A159 159 0 0 1 3723 2123A114 114 0 0 1 3583 2119A114 114 0 0 1 3552 1983A114 114 0 0 1 3676 1919A159 159 0 0 1 3829 1836A203 203 0 0 1 3951 1719A203 203 0 0 1 4119 1734A171 171 0 0 1 4284 1688A171 171 0 0 1 4406 1809A149 149 0 0 1 4552 1938A149 149 0 0 1 4446 2101A149 149 0 0 1 4269 2022A171 171 0 0 1 4191 2016Z" fill="#eaedf5" transform="translate(-51 -36)"/></g><g fill="none" stroke-width="9" stroke="#8c9cc0"><path class="folds" d="M4119 1734A203 203 0 0 1 4217 1869"/><path class="outline" d="M4191 2016A203 203 0 0 1 3938 2096A159 159 0 0 1 3723 2123A114 114 0 0 1 3583 2119A114 114 0 0 1 3552 1983A114 114 0 0 1 3676 1919A159 159 0 0 1 3829 1836A203 203 0 0 1 3951 1719A203 203 0 0 1 4119 1734A171 171 0 0 1 4284 1688A171 171 0 0 1 4406 1809A149 149 0 0 1 4552 1938A149 149 0 0 1 4446 2101A149 149 0 0 1 4269 2022A171 171 0 0 1 4191 2016Z"/></g><g fill="none"><path stroke="#ffffff" stroke-width="96" stroke-opacity="0.1" d="M4269 1683L4300 1691M4229 1681L4261 1682M4189 1689L4221 1682M4152 1706L4182 1692M4121 1730L4146 1710M4083 1717L4115 1731M4041 1707L4075 1714M3997 1707L4032 1706M3954 1716L3988 1708M3915 1734L3946 1719M3880 1760L3907 1739M3851 1793L3873 1766"/><path stroke="#ffffff" stroke-width="54" stroke-opacity="0.22" d="M4269 1683L4300 1691M4229 1681L4261 1682M4189 1689L4221 1682M4152 1706L4182 1692M4121 1730L4146 1710M4083 1717L4115 1731M4041 1707L4075 1714M3997 1707L4032 1706M3954 1716L3988 1708M3915 1734L3946 1719M3880 1760L3907 1739M3851 1793L3873 1766"/><path class="binding" stroke="#ffffff" stroke-width="20" d="M4269 1683L4300 1691M4229 1681L4261 1682M4189 1689L4221 1682M4152 1706L4182 1692M4121 1730L4146 1710M4083 1717L4115 1731M4041 1707L4075 1714M3997 1707L4032 1706M3954 1716L3988 1708M3915 1734L3946 1719M3880 1760L3907 1739M3851 1793L3873 1766"/><path stroke="#5a6483" stroke-width="16" transform="translate(1 3)" d="M4269 1683L4278 1729M4229 1681L4248 1724M4189 1689L4218 1726M4152 1706L4189 1735M4121 1730L4163 1750M4083 1717L4087 1765M4041 1707L4055 1753M3997 1707L4020 1749M3954 1716L3986 1752M3915 1734L3953 1763M3880 1760L3923 1780M3851 1793L3898 1803"/><path class="lining" stroke="#aab3c6" stroke-width="14" d="M4269 1683L4278 1729M4229 1681L4248 1724M4189 1689L4218 1726M4152 1706L4189 1735M4121 1730L4163 1750M4083 1717L4087 1765M4041 1707L4055 1753M3997 1707L4020 1749M3954 1716L3986 1752M3915 1734L3953 1763M3880 1760L3923 1780M3851 1793L3898 1803"/><path stroke="#ffffff" stroke-width="6" stroke-dasharray="0 8 22 60" d="M4269 1683L4278 1729M4229 1681L4248 1724M4189 1689L4218 1726M4152 1706L4189 1735M4121 1730L4163 1750M4083 1717L4087 1765M4041 1707L4055 1753M3997 1707L4020 1749M3954 1716L3986 1752M3915 1734L3953 1763M3880 1760L3923 1780M3851 1793L3898 1803"/></g></g><g class="cloud"><clipPath id="cloud-2"><path d="M3911 805A223 223 0 0 1 3755 796A150 150 0 0 1 3613 839A150 150 0 0 1 3442 921A82 82 0 0 1 3357 953A82 82 0 0 1 3294 888A82 82 0 0 1 3330 804A150 150 0 0 1 3372 668A150 150 0 0 1 3510 629A150 150 0 0 1 3628 544A223 223 0 0 1 3836 369A223 223 0 0 1 4059 526A188 188 0 0 1 4262 692A112 112 0 0 1 4347 788A112 112 0 0 1 4286 901A112 112 0 0 1 4158 882A188 188 0 0 1 3911 805Z"/></clipPath><path d="M3911 805A223 223 0 0 1 3755 796A150 150 0 0 1 3613 839A150 150 0 0 1 3442 921A82 82 0 0 1 3357 953A82 82 0 0 1 3294 888A82 82 0 0 1 3330 804A150 150 0 0 1 3372 668A150 150 0 0 1 3510 629A150 150 0 0 1 3628 544A223 223 0 0 1 3836 369A223 223 0 0 1 4059 526A188 188 0 0 1 4262 692A112 112 0 0 1 4347 788A112 112 0 0 1 4286 901A112 112 0 0 1 4158 882A188 188 0 0 1 3911 805Z" fill="#bdc8e2"/><g clip-path="url(#cloud-2)"><path d="M3911 805A223 223 0 0 1 3755 796A150 150 0 0 1 3613 839A150 150 0 0 1 3442 921A82 82 0 0 1 3357 953A82 82 0 0 1 3294 888A82 82 0 0 1 3330 804A150 150 0 0 1 3372 668A150 150 0 0 1 3510 629A150 150 0 0 1 3628 544A223 223 0 0 1 3836 369A223 223 0 0 1 4059 526A188 188 0 0 1 4262 692A112 112 0 0 1 4347 788A112 112 0 0 1 4286 901A112 112 0 0 1 4158 882A188 188 0 0 1 3911 805Z" fill="#eaedf5" transform="translate(-61 -10)"/></g><g fill="none" stroke-width="9" stroke="#8c9cc0"><path class="folds" d="M4059 526A188 188 0 0 0 3924 601M3613 839A150 150 0 0 0 3615 716"/><path class="outline" d="M3911 805A223 223 0 0 1 3755 796A150 150 0 0 1 3613 839A150 150 0 0 1 3442 921A82 82 0 0 1 3357 953A82 82 0 0 1 3294 888A82 82 0 0 1 3330 804A150 150 0 0 1 3372 668A150 150 0 0 1 3510 629A150 150 0 0 1 3628 544A223 223 0 0 1 3836 369A223 223 0 0 1 4059 526A188 188 0 0 1 4262 692A112 112 0 0 1 4347 788A112 112 0 0 1 4286 901A112 112 0 0 1 4158 882A188 188 0 0 1 3911 805Z"/></g><g fill="none"><path stroke="#ffffff" stroke-width="96" stroke-opacity="0.1" d="M3799 373L3832 368M3759 386L3791 375M3722 405L3751 389M3690 432L3715 410M3662 464L3684 438M3642 500L3658 471M3628 540L3638 508M3595 551L3624 544M3561 568L3588 554M3532 593L3555 573M3511 625L3528 599M3472 624L3506 627M3430 631L3464 625M3392 650L3422 634M3360 679L3385 656M3338 716L3355 686M3327 758L3335 724M3328 800L3326 766M3304 830L3326 806M3292 870L3300 838M3301 910L3292 878M3328 941L3305 917"/><path stroke="#ffffff" stroke-width="54" stroke-opacity="0.22" d="M3799 373L3832 368M3759 386L3791 375M3722 405L3751 389M3690 432L3715 410M3662 464L3684 438M3642 500L3658 471M3628 540L3638 508M3595 551L3624 544M3561 568L3588 554M3532 593L3555 573M3511 625L3528 599M3472 624L3506 627M3430 631L3464 625M3392 650L3422 634M3360 679L3385 656M3338 716L3355 686M3327 758L3335 724M3328 800L3326 766M3304 830L3326 806M3292 870L3300 838M3301 910L3292 878M3328 941L3305 917"/><path class="binding" stroke="#ffffff" stroke-width="20" d="M3799 373L3832 368M3759 386L3791 375M3722 405L3751 389M3690 432L3715 410M3662 464L3684 438M3642 500L3658 471M3628 540L3638 508M3595 551L3624 544M3561 568L3588 554M3532 593L3555 573M3511 625L3528 599M3472 624L3506 627M3430 631L3464 625M3392 650L3422 634M3360 679L3385 656M3338 716L3355 686M3327 758L3335 724M3328 800L3326 766M3304 830L3326 806M3292 870L3300 838M3301 910L3292 878M3328 941L3305 917"/><path stroke="#5a6483" stroke-width="16" transform="translate(1 3)" d="M3799 373L3826 412M3759 386L3793 419M3722 405L3762 432M3690 432L3734 450M3662 464L3709 474M3642 500L3689 501M3628 540L3675 532M3595 551L3624 587M3561 568L3598 596M3532 593L3575 611M3511 625L3557 631M3472 624L3490 668M3430 631L3460 668M3392 650L3431 677M3360 679L3405 694M3338 716L3385 718M3327 758L3373 746M3328 800L3369 776M3304 830L3341 837M3292 870L3328 858M3301 910L3327 882M3328 941L3337 904"/><path class="lining" stroke="#aab3c6" stroke-width="14" d="M3799 373L3826 412M3759 386L3793 419M3722 405L3762 432M3690 432L3734 450M3662 464L3709 474M3642 500L3689 501M3628 540L3675 532M3595 551L3624 587M3561 568L3598 596M3532 593L3575 611M3511 625L3557 631M3472 624L3490 668M3430 631L3460 668M3392 650L3431 677M3360 679L3405 694M3338 716L3385 718M3327 758L3373 746M3328 800L3369 776M3304 830L3341 837M3292 870L3328 858M3301 910L3327 882M3328 941L3337 904"/><path stroke="#ffffff" stroke-width="6" stroke-dasharray="0 8 22 60" d="M3799 373L3826 412M3759 386L3793 419M3722 405L3762 432M3690 432L3734 450M3662 464L3709 474M3642 500L3689 501M3628 540L3675 532M3595 551L3624 587M3561 568L3598 596M3532 593L3575 611M3511 625L3557 631M3472 624L3490 668M3430 631L3460 668M3392 650L3431 677M3360 679L3405 694M3338 716L3385 718M3327 758L3373 746M3328 800L3369 776M3304 830L3341 837M3292 870L3328 858M3301 910L3327 882M3328 941L3337 904"/></g></g><g class="cloud"><clipPath id="cloud-3"><path d="M573 1673A201 201 0 0 1 598 1468A201 201 0 0 1 791 1393A201 201 0 0 1 948 1527A169 169 0 0 1 1126 1666A126 126 0 0 1 1242 1775A126 126 0 0 1 1159 1911A126 126 0 0 1 1009 1858A169 169 0 0 1 844 1819A167 167 0 0 1 750 1954A167 167 0 0 1 586 1942A166 166 0 0 1 380 1955A113 113 0 0 1 242 1957A113 113 0 0 1 205 1825A113 113 0 0 1 322 1754A166 166 0 0 1 427 1660A166 166 0 0 1 565 1680A167 167 0 0 1 573 1673Z"/></clipPath><path d="M573 1673A201 201 0 0 1 598 1468A201 201 0 0 1 791 1393A201 201 0 0 1 948 1527A169 169 0 0 1 1126 1666A126 126 0 0 1 1242 1775A126 126 0 0 1 1159 1911A126 126 0 0 1 1009 1858A169 169 0 0 1 844 1819A167 167 0 0 1 750 1954A167 167 0 0 1 586 1942A166 166 0 0 1 380 1955A113 113 0 0 1 242 1957A113 113 0 0 1 205 1825A113 113 0 0 1 322 1754A166 166 0 0 1 427 1660A166 166 0 0 1 565 1680A167 167 0 0 1 573 1673Z" fill="#bdc8e2"/><g clip-path="url(#cloud-3)"><path d="M573 1673A201 201 0 0 1 598 1468A201 201 0 0 1 791 1393A201 201 0 0 1 948 1527A169 169 0 0 1 1126 1666A126 126 0 0 1 1242 1775A126 126 0 0 1 1159 1911A126 126 0 0 1 1009 1858A169 169 0 0 1 844 1819A167 167 0 0 1 750 1954A167 167 0 0 1 586 1942A166 166 0 0 1 380 1955A113 113 0 0 1 242 1957A113 113 0 0 1 205 1825A113 113 0 0 1 322 1754A166 166 0 0 1 427 1660A166 166 0 0 1 565 1680A167 167 0 0 1 573 1673Z" fill="#eaedf5" transform="translate(42 -46)"/></g><g fill="none" stroke-width="9" stroke="#8c9cc0"><path class="folds" d="M948 1527A169 169 0 0 0 825 1594M586 1942A166 166 0 0 0 641 1817"/><path class="outline" d="M573 1673A201 201 0 0 1 598 1468A201 201 0 0 1 791 1393A201 201 0 0 1 948 1527A169 169 0 0 1 1126 1666A126 126 0 0 1 1242 1775A126 126 0 0 1 1159 1911A126 126 0 0 1 1009 1858A169 169 0 0 1 844 1819A167 167 0 0 1 750 1954A167 167 0 0 1 586 1942A166 166 0 0 1 380 1955A113 113 0 0 1 242 1957A113 113 0 0 1 205 1825A113 113 0 0 1 322 1754A166 166 0 0 1 427 1660A166 166 0 0 1 565 1680A167 167 0 0 1 573 1673Z"/></g><g fill="none"><path stroke="#ffffff" stroke-width="96" stroke-opacity="0.1" d="M651 1419L680 1404M688 1401L719 1393M727 1391L760 1389M768 1389L800 1394M808 1396L839 1406M847 1410L875 1427M881 1432L905 1454M911 1460L930 1486M934 1493L947 1523M952 1526L985 1528M993 1529L1025 1539M1033 1542L1061 1559M1068 1564L1091 1588M1096 1594L1113 1623M1117 1630L1127 1662M1131 1666L1164 1674M1172 1678L1201 1697M1207 1703L1228 1730M1232 1738L1242 1771M1243 1779L1242 1814M1240 1822L1228 1855"/><path stroke="#ffffff" stroke-width="54" stroke-opacity="0.22" d="M651 1419L680 1404M688 1401L719 1393M727 1391L760 1389M768 1389L800 1394M808 1396L839 1406M847 1410L875 1427M881 1432L905 1454M911 1460L930 1486M934 1493L947 1523M952 1526L985 1528M993 1529L1025 1539M1033 1542L1061 1559M1068 1564L1091 1588M1096 1594L1113 1623M1117 1630L1127 1662M1131 1666L1164 1674M1172 1678L1201 1697M1207 1703L1228 1730M1232 1738L1242 1771M1243 1779L1242 1814M1240 1822L1228 1855"/><path class="binding" stroke="#ffffff" stroke-width="20" d="M651 1419L680 1404M688 1401L719 1393M727 1391L760 1389M768 1389L800 1394M808 1396L839 1406M847 1410L875 1427M881 1432L905 1454M911 1460L930 1486M934 1493L947 1523M952 1526L985 1528M993 1529L1025 1539M1033 1542L1061 1559M1068 1564L1091 1588M1096 1594L1113 1623M1117 1630L1127 1662M1131 1666L1164 1674M1172 1678L1201 1697M1207 1703L1228 1730M1232 1738L1242 1771M1243 1779L1242 1814M1240 1822L1228 1855"/><path stroke="#5a6483" stroke-width="16" transform="translate(1 3)" d="M651 1419L689 1447M688 1401L719 1437M727 1391L751 1432M768 1389L783 1434M808 1396L814 1443M847 1410L843 1457M881 1432L868 1477M911 1460L889 1502M934 1493L904 1530M952 1526L971 1569M993 1529L1001 1576M1033 1542L1029 1589M1068 1564L1053 1609M1096 1594L1071 1634M1117 1630L1083 1663M1131 1666L1142 1712M1172 1678L1167 1724M1207 1703L1187 1745M1232 1738L1198 1771M1243 1779L1201 1799M1240 1822L1193 1827"/><path class="lining" stroke="#aab3c6" stroke-width="14" d="M651 1419L689 1447M688 1401L719 1437M727 1391L751 1432M768 1389L783 1434M808 1396L814 1443M847 1410L843 1457M881 1432L868 1477M911 1460L889 1502M934 1493L904 1530M952 1526L971 1569M993 1529L1001 1576M1033 1542L1029 1589M1068 1564L1053 1609M1096 1594L1071 1634M1117 1630L1083 1663M1131 1666L1142 1712M1172 1678L1167 1724M1207 1703L1187 1745M1232 1738L1198 1771M1243 1779L1201 1799M1240 1822L1193 1827"/><path stroke="#ffffff" stroke-width="6" stroke-dasharray="0 8 22 60" d="M651 1419L689 1447M688 1401L719 1437M727 1391L751 1432M768 1389L783 1434M808 1396L814 1443M847 1410L843 1457M881 1432L868 1477M911 1460L889 1502M934 1493L904 1530M952 1526L971 1569M993 1529L1001 1576M1033 1542L1029 1589M1068 1564L1053 1609M1096 1594L1071 1634M1117 1630L1083 1663M1131 1666L1142 1712M1172 1678L1167 1724M1207 1703L1187 1745M1232 1738L1198 1771M1243 1779L1201 1799M1240 1822L1193 1827"/></g></g></g><text class="caption" y="2915" text-anchor="middle" font-family="Iowan Old Style, Palatino Linotype, Palatino, Georgia, serif" font-style="italic" fill="#fff6e0" x="2400" font-size="128">Every morning, the sun got out her sewing.</text></g></svg>