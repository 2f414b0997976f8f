<svg xmlns="http://www.w3.org/2000/svg" viewBox="0 0 320 170">
<defs><path id="s" fill="none" stroke-width="2.6" stroke-linecap="round" d="M-11 3Q-3 1 0-2T11-6M-5 1q1-5-2-8M0-2q4 3 9 3M5-5q0-3-2-6"/></defs>
<circle cx="258" cy="44" r="24" fill="#f6c453"/>
<path d="M24 152C92 148 104 50 160 50S228 148 296 152Z" fill="#6d2c59"/>
<use href="#s" stroke="#b4558a" transform="translate(168 85)rotate(259)"/>
<use href="#s" stroke="#c9a23f" transform="translate(141 73)rotate(217)"/>
<use href="#s" stroke="#d98fb1" transform="translate(96 104)rotate(148)"/>
<use href="#s" stroke="#c9a23f" transform="translate(142 102)rotate(157)"/>
<use href="#s" stroke="#b4558a" transform="translate(174 116)rotate(297)"/>
<use href="#s" stroke="#b4558a" transform="translate(176 68)rotate(280)"/>
<use href="#s" stroke="#c9a23f" transform="translate(208 105)rotate(105)"/>
<use href="#s" stroke="#a14a6c" transform="translate(159 102)rotate(160)"/>
<use href="#s" stroke="#e9c9a0" transform="translate(152 140)rotate(153)"/>
<use href="#s" stroke="#e9c9a0" transform="translate(114 98)rotate(229)"/>
<use href="#s" stroke="#b4558a" transform="translate(112 145)rotate(262)"/>
<use href="#s" stroke="#d98fb1" transform="translate(141 123)rotate(250)"/>
<use href="#s" stroke="#b4558a" transform="translate(142 143)rotate(285)"/>
<use href="#s" stroke="#e9c9a0" transform="translate(177 135)rotate(174)"/>
<use href="#s" stroke="#c9a23f" transform="translate(205 108)rotate(233)"/>
<use href="#s" stroke="#b4558a" transform="translate(108 118)rotate(31)"/>
<use href="#s" stroke="#8a3f73" transform="translate(178 116)rotate(145)"/>
<use href="#s" stroke="#e9c9a0" transform="translate(209 136)rotate(11)"/>
<use href="#s" stroke="#d98fb1" transform="translate(185 98)rotate(147)"/>
<use href="#s" stroke="#b4558a" transform="translate(135 135)rotate(85)"/>
<use href="#s" stroke="#d98fb1" transform="translate(148 103)rotate(220)"/>
<use href="#s" stroke="#8a3f73" transform="translate(141 85)rotate(118)"/>
<use href="#s" stroke="#e9c9a0" transform="translate(157 107)rotate(144)"/>
<use href="#s" stroke="#d98fb1" transform="translate(130 105)rotate(353)"/>
<use href="#s" stroke="#f3e2c3" transform="translate(242 142)rotate(346)"/>
<use href="#s" stroke="#a14a6c" transform="translate(215 94)rotate(348)"/>
<use href="#s" stroke="#f3e2c3" transform="translate(137 60)rotate(205)"/>
<use href="#s" stroke="#e9c9a0" transform="translate(186 64)rotate(177)"/>
<use href="#s" stroke="#b4558a" transform="translate(183 96)rotate(249)"/>
<use href="#s" stroke="#b4558a" transform="translate(156 58)rotate(175)"/>
<use href="#s" stroke="#f3e2c3" transform="translate(215 96)rotate(82)"/>
<use href="#s" stroke="#c9a23f" transform="translate(164 70)rotate(185)"/>
<use href="#s" stroke="#a14a6c" transform="translate(130 66)rotate(114)"/>
<use href="#s" stroke="#e9c9a0" transform="translate(167 126)rotate(325)"/>
<use href="#s" stroke="#a14a6c" transform="translate(97 129)rotate(99)"/>
<use href="#s" stroke="#f3e2c3" transform="translate(230 129)rotate(116)"/>
<use href="#s" stroke="#a14a6c" transform="translate(213 146)rotate(143)"/>
<use href="#s" stroke="#c9a23f" transform="translate(154 69)rotate(176)"/>
<use href="#s" stroke="#e9c9a0" transform="translate(148 141)rotate(186)"/>
<use href="#s" stroke="#8a3f73" transform="translate(153 83)rotate(319)"/>
<use href="#s" stroke="#a14a6c" transform="translate(124 112)rotate(338)"/>
<use href="#s" stroke="#b4558a" transform="translate(152 122)rotate(81)"/>
<use href="#s" stroke="#a14a6c" transform="translate(80 138)rotate(335)"/>
<use href="#s" stroke="#8a3f73" transform="translate(79 130)rotate(336)"/>
<use href="#s" stroke="#b4558a" transform="translate(228 120)rotate(269)"/>
<use href="#s" stroke="#b4558a" transform="translate(170 131)rotate(181)"/>
<use href="#s" stroke="#d98fb1" transform="translate(235 135)rotate(272)"/>
<use href="#s" stroke="#c9a23f" transform="translate(245 125)rotate(2)"/>
<use href="#s" stroke="#8a3f73" transform="translate(202 101)rotate(54)"/>
<use href="#s" stroke="#b4558a" transform="translate(52 137)rotate(226)"/>
<use href="#s" stroke="#c9a23f" transform="translate(120 144)rotate(262)"/>
<use href="#s" stroke="#c9a23f" transform="translate(162 128)rotate(126)"/>
<use href="#s" stroke="#e9c9a0" transform="translate(205 135)rotate(286)"/>
<use href="#s" stroke="#8a3f73" transform="translate(148 90)rotate(226)"/>
<use href="#s" stroke="#8a3f73" transform="translate(118 115)rotate(37)"/>
<use href="#s" stroke="#f3e2c3" transform="translate(74 125)rotate(329)"/>
<use href="#s" stroke="#d98fb1" transform="translate(247 144)rotate(48)"/>
<use href="#s" stroke="#f3e2c3" transform="translate(137 97)rotate(114)"/>
<use href="#s" stroke="#d98fb1" transform="translate(164 83)rotate(182)"/>
<use href="#s" stroke="#b4558a" transform="translate(119 120)rotate(173)"/>
<use href="#s" stroke="#b4558a" transform="translate(172 93)rotate(196)"/>
<use href="#s" stroke="#c9a23f" transform="translate(122 111)rotate(32)"/>
<use href="#s" stroke="#d98fb1" transform="translate(72 139)rotate(53)"/>
<use href="#s" stroke="#a14a6c" transform="translate(218 130)rotate(346)"/>
<use href="#s" stroke="#c9a23f" transform="translate(80 139)rotate(253)"/>
<use href="#s" stroke="#b4558a" transform="translate(143 57)rotate(324)"/>
<use href="#s" stroke="#e9c9a0" transform="translate(185 72)rotate(62)"/>
<use href="#s" stroke="#c9a23f" transform="translate(149 83)rotate(213)"/>
<use href="#s" stroke="#e9c9a0" transform="translate(116 124)rotate(228)"/>
<use href="#s" stroke="#e9c9a0" transform="translate(160 67)rotate(9)"/>
<use href="#s" stroke="#f3e2c3" transform="translate(102 93)rotate(332)"/>
<use href="#s" stroke="#a14a6c" transform="translate(145 98)rotate(201)"/>
<use href="#s" stroke="#f3e2c3" transform="translate(91 136)rotate(325)"/>
<use href="#s" stroke="#b4558a" transform="translate(78 146)rotate(66)"/>
<use href="#s" stroke="#e9c9a0" transform="translate(133 99)rotate(306)"/>
<use href="#s" stroke="#8a3f73" transform="translate(151 65)rotate(1)"/>
<use href="#s" stroke="#c9a23f" transform="translate(106 143)rotate(165)"/>
<use href="#s" stroke="#e9c9a0" transform="translate(102 144)rotate(111)"/>
<use href="#s" stroke="#c9a23f" transform="translate(133 96)rotate(335)"/>
<use href="#s" stroke="#a14a6c" transform="translate(180 101)rotate(79)"/>
<use href="#s" stroke="#c9a23f" transform="translate(196 119)rotate(199)"/>
<use href="#s" stroke="#8a3f73" transform="translate(220 120)rotate(76)"/>
<use href="#s" stroke="#d98fb1" transform="translate(111 110)rotate(22)"/>
<use href="#s" stroke="#c9a23f" transform="translate(234 119)rotate(321)"/>
<use href="#s" stroke="#c9a23f" transform="translate(144 118)rotate(71)"/>
<use href="#s" stroke="#b4558a" transform="translate(176 129)rotate(351)"/>
<use href="#s" stroke="#f3e2c3" transform="translate(179 137)rotate(354)"/>
<use href="#s" stroke="#b4558a" transform="translate(149 55)rotate(320)"/>
<use href="#s" stroke="#e9c9a0" transform="translate(167 74)rotate(1)"/>
<use href="#s" stroke="#c9a23f" transform="translate(150 57)rotate(274)"/>
<use href="#s" stroke="#a14a6c" transform="translate(216 96)rotate(38)"/>
<use href="#s" stroke="#a14a6c" transform="translate(194 95)rotate(195)"/>
<use href="#s" stroke="#e9c9a0" transform="translate(63 138)rotate(23)"/>
<use href="#s" stroke="#b4558a" transform="translate(187 112)rotate(307)"/>
<use href="#s" stroke="#f3e2c3" transform="translate(199 117)rotate(250)"/>
<rect x="12" y="151" width="296" height="8" rx="4" fill="#d9b779"/>
<path d="M112 52q-6-8 0-15t0-15M160 32q-6-7 0-13t0-13M206 56q-6-8 0-15t0-15" fill="none" stroke="#fff" stroke-opacity=".45" stroke-width="3" stroke-linecap="round"/>
</svg>
