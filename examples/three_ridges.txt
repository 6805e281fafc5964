# Made-up hills, 12 km long: a hilltop for the mast, and three ridges. The spacing is 50 m.
269.8
268.8
264.1
257.6
250.0
242.0
234.2
226.8
220.0
213.3
206.3
198.6
190.0
180.9
171.7
163.2
156.0
150.5
146.8
144.6
143.2
141.9
140.1
137.5
134.4
131.1
128.1
126.0
124.8
124.5
124.5
124.4
123.6
122.1
120.0
117.9
116.4
116.3
117.9
121.1
125.7
130.8
135.8
140.3
144.0
147.2
150.3
153.8
158.3
163.8
170.2
176.9
183.5
189.6
194.9
199.8
204.9
210.7
217.9
226.8
237.1
248.3
259.7
270.4
279.7
287.0
289.9
284.7
276.1
267.1
258.3
249.6
240.7
231.2
220.8
209.7
198.1
186.8
176.6
168.2
161.9
157.5
154.8
152.9
151.2
149.3
147.0
144.7
142.6
141.4
141.3
142.2
143.7
145.4
146.6
146.9
146.4
145.4
144.5
144.5
146.0
149.3
154.2
160.3
166.9
173.5
179.6
185.3
190.9
196.9
203.7
211.6
220.5
230.1
239.6
248.6
256.6
263.7
270.2
276.7
283.9
292.3
302.0
312.7
323.6
333.7
339.6
336.6
329.2
320.3
311.1
302.1
293.7
285.9
278.3
270.3
261.4
251.5
240.7
229.4
218.3
208.4
200.0
193.4
188.4
184.5
181.0
177.4
173.3
169.0
164.7
160.9
158.1
156.3
155.4
154.8
153.9
152.1
149.2
145.3
141.0
136.9
133.8
132.2
132.3
133.9
136.5
139.5
142.5
145.2
148.0
151.1
155.3
160.7
167.6
175.7
184.4
193.0
201.0
208.0
214.3
220.1
226.2
233.0
241.1
250.2
260.0
269.2
275.2
273.6
268.1
261.2
253.7
246.4
239.7
233.8
228.5
223.3
217.5
210.8
202.9
194.1
184.9
176.3
168.7
162.7
158.3
155.1
152.6
150.3
147.6
144.6
141.5
138.7
136.8
135.9
136.1
136.9
137.8
138.0
137.1
134.9
131.6
127.8
124.3
121.6
120.2
120.1
120.9
122.1
123.2
123.8
123.9
123.9
124.2
125.2
127.4
130.5
134.2
137.7
140.4
