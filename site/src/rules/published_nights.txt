1 b83f0914
2 d8399e8a
3 e6205afb
4 01f27443
5 fed33fef
6 17289e25
7 39d88bf1
8 ee3af592
9 28ddac77
10 60be517e
11 54bbb3aa
12 090a3370
13 4697d9ed
14 da3b740c
15 b04fe2c2
16 698f48ec
17 2175e336
18 8a40afae
19 1b371921
20 8d302250
21 efb38654
22 09a932ed
23 f32188e0
24 4eebf2af
25 0721e1ab
26 dfe685ec
27 faa50e18
28 a5b2ee29
29 280f99fa
30 6400f142
31 50dfb82b
32 8d74e7ce
33 3bbf40e8
34 77a13af7
35 2d068543
36 0d012246
37 c02747b6
38 a4e2bf69
39 553e1d37
40 81e36294
41 59c8c456
42 0b59ed15
43 673297e6
44 c60affb3
45 26209acf
46 3e680568
47 05faaf66
48 af9753d4
49 589c1a8d
50 ce84a38f
51 89ced898
52 a39363d0
53 74c14800
54 e4a5c320
55 5bb7a942
56 c78efb9a
57 e263c638
58 67167e53
59 350f7638
60 4ffd560d
61 777b6fc3
62 1cfe0c5c
63 0e0165be
64 0043b63c
65 428bbe3d
66 bed2ade7
67 7c7541d2
68 5c91a5b3
69 f1bf2bfc
70 71376bc5
71 47c76240
72 eb779200
73 300bc612
74 57a6cdbc
75 961b5eb9
76 c38392c6
77 8045ded8
78 0fd53fa4
79 a41660ca
80 4e86db42
81 d74428ce
82 527bb067
83 eb466d6b
84 c731229b
85 9f32c21b
86 d85952b6
87 922042ed
88 5cd09dd8
89 5c78c601
90 ce0f982b
91 59597788
92 46fc864e
93 8d51fb13
94 313d1fd8
95 bd078125
96 1088dda2
97 f54acafd
98 325dfdc1
99 bc1ea87c
100 ae2599e1
101 c9364b64
102 ec664ade
103 44fc0fe4
104 5e4ddeb1
105 6f3e1219
106 14275907
107 bbd76646
108 dbd8aade
109 2271b5b2
110 a25fca9d
111 6737edd4
112 97708292
113 313a2a4c
114 a027ef8d
115 0c4a7f6d
116 ddd8f780
117 0cc0ae93
118 c48e1d60
119 97ced387
120 3900cd4b
121 7f5dfc3e
122 7b4bc6f0
123 019d4e9e
124 c6a45868
125 d7ec50da
126 305e7bc8
127 884bbb44
128 5ac1ec50
129 87af2c38
130 ce5fc8be
131 1f075c8c
132 19b775aa
133 45d5ff49
134 63b82c36
135 59736a83
136 758aa625
137 e4eb7140
138 41f3b7d8
139 29b0c23f
140 c3c9dd37
141 bed49cf0
142 7911b325
143 35ef8f27
144 f1d694e4
145 bff4af4d
146 75f3e017
147 705d6f43
148 094ddefb
149 05252e8c
150 33c1f559
151 35ef94e9
152 93f096df
153 a6abc54f
154 fa189108
155 7074e3ad
156 65545f5c
157 1b31f9a7
158 ec5ec034
159 c8dd33bf
160 39bf12f9
161 aeeadab8
162 41f03659
163 d4448615
164 3feedcb6
165 8cf6434a
166 745a9364
167 2ed82973
168 641f10dd
169 6a49cde3
170 5bcde5c8
171 b46dac21
172 ec37ba79
173 1c2fd29a
174 fb8a354c
175 5a14901e
176 e7e1c93c
177 1d457360
178 38c9491e
179 9fbe0bde
180 e40b543b
181 9381f889
182 5ac82eea
183 2649a941
184 be9044ae
185 37ee5cef
186 d6904ea8
187 b1dee07e
188 dde7eb5e
189 5443dce3
190 0dcb02ff
191 0683b687
192 fb9dc5b2
193 28ba2c29
194 bd23de32
195 847c9d95
196 4c58b2bd
197 6565b921
198 c3159a59
199 d1cac83a
200 6f13020a
201 4afa5406
202 ffbf6fa0
203 7af3f879
204 2b996aec
205 340f59ab
206 cb174dce
207 1b0813f8
208 e4eef610
209 1d3e147f
210 06fb853f
211 6927f39e
212 f8aa18c5
213 8b5f9e06
214 90d98144
215 65c55b68
216 55af0417
217 a286ea92
218 9bcb1ef9
219 a04facab
220 101a56af
221 c3590252
222 ea1a9415
223 3d9f2db8
224 e2ea662d
225 49fdcccb
226 33b863fc
227 03eab3a1
228 8c8d6d72
229 c5abafe8
230 11281069
231 da61dbb7
232 db9c007b
233 8fc55ff6
234 c4d5c77a
235 47380416
236 0e98b2d9
237 dbce331f
238 7cf225c1
239 e5ebc4b4
240 dfed7a11
241 8f50c33f
242 90db103a
243 a0b64194
244 d5e757c3
245 c1776515
246 08c8036e
247 8416bd40
248 7fbdda3c
249 51c838ab
250 8116fd31
251 107a537d
252 90612c33
253 58f10b14
254 74e39675
255 d3038261
256 a4939e86
257 a98fbce2
258 e59cfb6c
259 9c4c2129
260 f65383a0
261 01247acb
262 84113a67
263 a831363f
264 24544701
265 05d96b3a
266 a93bda1b
267 297615a3
268 1e9f61c7
269 d9947abf
270 f20359d7
271 5d11bb0b
272 4470e9d1
273 6d6d8a5f
274 84a69848
275 b170a8b9
276 9d695f58
277 fb60283f
278 697e5f79
279 d39a15f6
280 b9618911
281 350c9e90
282 60b97913
283 6f02b361
284 dc51be19
285 0b635a19
286 ac082577
287 447dad31
288 a1b7f445
289 a2b6d8d7
290 6ba11cc1
291 c537c3fe
292 1eb61a90
293 b1492ca6
294 ae4f3a7e
295 3f153a94
296 982733d7
297 8c50834f
298 ee69f000
299 5d16d94d
300 26c3baaf
301 c1eac7b1
302 d9c87d08
303 8f78e2bb
304 219b2c79
305 61b669e6
306 7736f58f
307 0bdcba29
308 27e1ccce
309 de587ca5
310 066ecf77
311 592f278b
312 762415bb
313 2b2b885d
314 771d49e3
315 3532c902
316 4d3c8419
317 b9938471
318 9111bda4
319 3046272c
320 cba9fef7
321 0d01cc8f
322 75644ff9
323 f13d371e
324 dd79b95e
325 a633060d
326 2c787c8e
327 added1d8
328 3a8977db
329 a55c874a
330 98259dac
331 5f00757c
332 30f5db67
333 5e19bd8b
334 47df5f55
335 5afd3fac
336 17c142b2
337 92c7f8a3
338 38ef0094
339 fb5b2230
340 a5e117dc
341 04e0b782
342 c136d607
343 1092cd7a
344 3c6efdcb
345 127b7f05
346 9b657c54
347 443242c1
348 4270093d
349 a9ad7679
350 8dabd66e
351 557f293e
352 85fd4cc9
353 7b94c280
354 7cd269f5
355 84a37aa3
356 02c39d14
357 a955508a
358 6c477b86
359 0c8e9498
360 00b8cae5
361 f7d56412
362 3f64c5c4
363 ace79d99
364 4d6fca5f
365 b7387d52
