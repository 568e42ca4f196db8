# Round trips in milliseconds. They're made up: 14ms for each 1,000 km, plus an access delay.
node seattle     0  20  29  42  43  58  67 104 159 155  92 111 125 118 111 145 188 220 174 183 185 121 111 181
node san-jose   20   0  26  36  44  60  62  95 151 141 104 123 135 131 125 159 195 233 189 197 194 131 119 173
node denver     29  26   0  21  26  42  46  83 138 136  94 111 121 119 116 149 178 219 185 199 210 145 136 196
node dallas     42  36  21   0  22  34  30  66 122 119  95 110 117 119 119 150 168 214 188 206 223 158 149 200
node chicago    43  44  26  22   0  18  31  71 123 128  76  91  99 100 100 131 154 197 169 189 214 151 144 214
node new-york   58  60  42  34  18   0  29  67 113 124  68  81  85  89  92 121 138 182 161 183 217 158 154 229
node miami      67  62  46  30  31  29   0  47  99 104  94 104 106 113 118 144 148 197 185 209 242 179 172 218
node bogota    104  95  83  66  71  67  47   0  74  76 127 129 125 138 147 166 147 197 205 233 281 219 211 214
node sao-paulo 159 151 138 122 123 113  99  74   0  48 152 138 125 143 159 159 112 149 181 203 229 263 265 196
node santiago  155 141 136 119 128 124 104  76  48   0 179 172 160 178 193 197 151 184 219 239 238 266 250 170
node reykjavik  92 104  94  95  76  68  94 127 152 179   0  36  52  43  40  72 121 145 110 131 171 128 133 245
node london    111 123 111 110  91  81 104 129 138 172  36   0  22  11  24  43  90 112  83 108 154 127 136 243
node madrid    125 135 121 117  99  85 106 125 125 160  52  22   0  25  42  48  75 105  88 115 164 145 155 255
node frankfurt 118 131 119 119 100  89 113 138 143 178  43  11  25   0  20  34  88 105  74  99 146 123 133 236
node stockholm 111 125 116 119 100  92 118 147 159 193  40  24  42  20   0  39 105 115  74  96 138 109 118 225
node istanbul  145 159 149 150 131 121 144 166 159 197  72  43  48  34  39   0  89  88  53  80 128 120 133 220
node lagos     188 195 178 168 154 138 148 147 112 151 121  90  75  88 105  89   0  87 106 131 175 194 208 240
node nairobi   220 233 219 214 197 182 197 197 149 184 145 112 105 105 115  88  87   0  70  85 121 159 174 190
node dubai     174 189 185 188 169 161 185 205 181 219 110  83  88  74  74  53 106  70   0  39  88 102 118 178
node mumbai    183 197 199 206 189 183 209 233 203 239 131 108 115  99  96  80 131  85  39   0  62  87 102 153
node singapore 185 194 210 223 214 217 242 281 229 238 171 154 164 146 138 128 175 121  88  62   0  69  77  94
node seoul     121 131 145 158 151 158 179 219 263 266 128 127 145 123 109 120 194 159 102  87  69   0  20 123
node tokyo     111 119 136 149 144 154 172 211 265 250 133 136 155 133 118 133 208 174 118 102  77  20   0 115
node sydney    181 173 196 200 214 229 218 214 196 170 245 243 255 236 225 220 240 190 178 153  94 123 115   0

mirrors san-jose new-york sao-paulo frankfurt singapore tokyo

loss 2%
duplicate 1%
loss 30% nairobi mumbai

# A cable is cut, and the traffic goes the long way round.
at 10m route seoul tokyo 190
