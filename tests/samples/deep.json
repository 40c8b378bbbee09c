{"ranges":[{"low":0,"high":1}],"options":{"noise":0,"steepness":1,"min_results":1,"look_ahead":false},"suggested":301,"measured":[{"box":0,"results":1,"average":-0.5},{"box":1,"results":1,"average":-0.25},{"box":2,"results":1,"average":-0.75},{"box":3,"results":1,"average":-0.125},{"box":4,"results":1,"average":-0.375},{"box":7,"results":1,"average":-0.0625},{"box":8,"results":1,"average":-0.1875},{"box":11,"results":1,"average":-0.03125},{"box":12,"results":1,"average":-0.09375},{"box":15,"results":1,"average":-0.015625},{"box":16,"results":1,"average":-0.046875},{"box":19,"results":1,"average":-0.0078125},{"box":20,"results":1,"average":-0.0234375},{"box":23,"results":1,"average":-0.00390625},{"box":24,"results":1,"average":-0.01171875},{"box":27,"results":1,"average":-0.001953125},{"box":28,"results":1,"average":-0.005859375},{"box":31,"results":1,"average":-0.0009765625},{"box":32,"results":1,"average":-0.0029296875},{"box":35,"results":1,"average":-0.00048828125},{"box":36,"results":1,"average":-0.00146484375},{"box":39,"results":1,"average":-0.000244140625},{"box":40,"results":1,"average":-0.000732421875},{"box":43,"results":1,"average":-0.0001220703125},{"box":44,"results":1,"average":-0.0003662109375},{"box":47,"results":1,"average":-0.00006103515625},{"box":48,"results":1,"average":-0.00018310546875},{"box":51,"results":1,"average":-0.000030517578125},{"box":52,"results":1,"average":-0.000091552734375},{"box":55,"results":1,"average":-0.0000152587890625},{"box":56,"results":1,"average":-0.0000457763671875},{"box":59,"results":1,"average":-0.00000762939453125},{"box":60,"results":1,"average":-0.00002288818359375},{"box":63,"results":1,"average":-0.000003814697265625},{"box":64,"results":1,"average":-0.000011444091796875},{"box":67,"results":1,"average":-0.0000019073486328125},{"box":68,"results":1,"average":-0.0000057220458984375},{"box":71,"results":1,"average":-9.5367431640625e-7},{"box":72,"results":1,"average":-0.00000286102294921875},{"box":75,"results":1,"average":-4.76837158203125e-7},{"box":76,"results":1,"average":-0.000001430511474609375},{"box":79,"results":1,"average":-2.384185791015625e-7},{"box":80,"results":1,"average":-7.152557373046875e-7},{"box":83,"results":1,"average":-1.1920928955078125e-7},{"box":84,"results":1,"average":-3.5762786865234375e-7},{"box":87,"results":1,"average":-5.960464477539063e-8},{"box":88,"results":1,"average":-1.7881393432617188e-7},{"box":91,"results":1,"average":-2.9802322387695312e-8},{"box":92,"results":1,"average":-8.940696716308594e-8},{"box":95,"results":1,"average":-1.4901161193847656e-8},{"box":96,"results":1,"average":-4.470348358154297e-8},{"box":99,"results":1,"average":-7.450580596923828e-9},{"box":100,"results":1,"average":-2.2351741790771484e-8},{"box":103,"results":1,"average":-3.725290298461914e-9},{"box":104,"results":1,"average":-1.1175870895385742e-8},{"box":107,"results":1,"average":-1.862645149230957e-9},{"box":108,"results":1,"average":-5.587935447692871e-9},{"box":111,"results":1,"average":-9.313225746154785e-10},{"box":112,"results":1,"average":-2.7939677238464355e-9},{"box":115,"results":1,"average":-4.656612873077393e-10},{"box":116,"results":1,"average":-1.3969838619232178e-9},{"box":119,"results":1,"average":-2.3283064365386963e-10},{"box":120,"results":1,"average":-6.984919309616089e-10},{"box":123,"results":1,"average":-1.1641532182693481e-10},{"box":124,"results":1,"average":-3.4924596548080444e-10},{"box":127,"results":1,"average":-5.820766091346741e-11},{"box":128,"results":1,"average":-1.7462298274040222e-10},{"box":131,"results":1,"average":-2.9103830456733704e-11},{"box":132,"results":1,"average":-8.731149137020111e-11},{"box":135,"results":1,"average":-1.4551915228366852e-11},{"box":136,"results":1,"average":-4.3655745685100555e-11},{"box":139,"results":1,"average":-7.275957614183426e-12},{"box":140,"results":1,"average":-2.1827872842550278e-11},{"box":143,"results":1,"average":-3.637978807091713e-12},{"box":144,"results":1,"average":-1.0913936421275139e-11},{"box":147,"results":1,"average":-1.8189894035458565e-12},{"box":148,"results":1,"average":-5.4569682106375694e-12},{"box":151,"results":1,"average":-9.094947017729282e-13},{"box":152,"results":1,"average":-2.7284841053187847e-12},{"box":155,"results":1,"average":-4.547473508864641e-13},{"box":156,"results":1,"average":-1.3642420526593924e-12},{"box":159,"results":1,"average":-2.2737367544323206e-13},{"box":160,"results":1,"average":-6.821210263296962e-13},{"box":163,"results":1,"average":-1.1368683772161603e-13},{"box":164,"results":1,"average":-3.410605131648481e-13},{"box":167,"results":1,"average":-5.684341886080802e-14},{"box":168,"results":1,"average":-1.7053025658242404e-13},{"box":171,"results":1,"average":-2.842170943040401e-14},{"box":172,"results":1,"average":-8.526512829121202e-14},{"box":175,"results":1,"average":-1.4210854715202004e-14},{"box":176,"results":1,"average":-4.263256414560601e-14},{"box":179,"results":1,"average":-7.105427357601002e-15},{"box":180,"results":1,"average":-2.1316282072803006e-14},{"box":183,"results":1,"average":-3.552713678800501e-15},{"box":184,"results":1,"average":-1.0658141036401503e-14},{"box":187,"results":1,"average":-1.7763568394002505e-15},{"box":188,"results":1,"average":-5.329070518200751e-15},{"box":191,"results":1,"average":-8.881784197001252e-16},{"box":192,"results":1,"average":-2.6645352591003757e-15},{"box":195,"results":1,"average":-4.440892098500626e-16},{"box":196,"results":1,"average":-1.3322676295501878e-15},{"box":199,"results":1,"average":-2.220446049250313e-16},{"box":200,"results":1,"average":-6.661338147750939e-16},{"box":203,"results":1,"average":-1.1102230246251565e-16},{"box":204,"results":1,"average":-3.3306690738754696e-16},{"box":207,"results":1,"average":-5.551115123125783e-17},{"box":208,"results":1,"average":-1.6653345369377348e-16},{"box":211,"results":1,"average":-2.7755575615628914e-17},{"box":212,"results":1,"average":-8.326672684688674e-17},{"box":215,"results":1,"average":-1.3877787807814457e-17},{"box":216,"results":1,"average":-4.163336342344337e-17},{"box":219,"results":1,"average":-6.938893903907228e-18},{"box":220,"results":1,"average":-2.0816681711721685e-17},{"box":223,"results":1,"average":-3.469446951953614e-18},{"box":224,"results":1,"average":-1.0408340855860843e-17},{"box":227,"results":1,"average":-1.734723475976807e-18},{"box":228,"results":1,"average":-5.204170427930421e-18},{"box":231,"results":1,"average":-8.673617379884035e-19},{"box":232,"results":1,"average":-2.6020852139652106e-18},{"box":235,"results":1,"average":-4.336808689942018e-19},{"box":236,"results":1,"average":-1.3010426069826053e-18},{"box":239,"results":1,"average":-2.168404344971009e-19},{"box":240,"results":1,"average":-6.505213034913027e-19},{"box":243,"results":1,"average":-1.0842021724855044e-19},{"box":244,"results":1,"average":-3.2526065174565133e-19},{"box":247,"results":1,"average":-5.421010862427522e-20},{"box":248,"results":1,"average":-1.6263032587282567e-19},{"box":251,"results":1,"average":-2.710505431213761e-20},{"box":252,"results":1,"average":-8.131516293641283e-20},{"box":255,"results":1,"average":-1.3552527156068805e-20},{"box":256,"results":1,"average":-4.0657581468206416e-20},{"box":259,"results":1,"average":-6.776263578034403e-21},{"box":260,"results":1,"average":-2.0328790734103208e-20},{"box":263,"results":1,"average":-3.3881317890172014e-21},{"box":264,"results":1,"average":-1.0164395367051604e-20},{"box":267,"results":1,"average":-1.6940658945086007e-21},{"box":268,"results":1,"average":-5.082197683525802e-21},{"box":271,"results":1,"average":-8.470329472543003e-22},{"box":272,"results":1,"average":-2.541098841762901e-21},{"box":275,"results":1,"average":-4.235164736271502e-22},{"box":276,"results":1,"average":-1.2705494208814505e-21},{"box":279,"results":1,"average":-2.117582368135751e-22},{"box":280,"results":1,"average":-6.352747104407253e-22},{"box":283,"results":1,"average":-1.0587911840678754e-22},{"box":284,"results":1,"average":-3.1763735522036263e-22},{"box":287,"results":1,"average":-5.293955920339377e-23},{"box":288,"results":1,"average":-1.5881867761018131e-22},{"box":291,"results":1,"average":-2.6469779601696886e-23},{"box":292,"results":1,"average":-7.940933880509066e-23},{"box":295,"results":1,"average":-1.3234889800848443e-23},{"box":296,"results":1,"average":-3.970466940254533e-23},{"box":299,"results":1,"average":-6.617444900424222e-24},{"box":300,"results":1,"average":-1.9852334701272664e-23},{"box":303,"results":1,"average":-3.308722450212111e-24},{"box":304,"results":1,"average":-9.926167350636332e-24},{"box":307,"results":1,"average":-1.6543612251060553e-24},{"box":308,"results":1,"average":-4.963083675318166e-24},{"box":311,"results":1,"average":-8.271806125530277e-25},{"box":312,"results":1,"average":-2.481541837659083e-24},{"box":315,"results":1,"average":-4.1359030627651384e-25},{"box":316,"results":1,"average":-1.2407709188295415e-24},{"box":319,"results":1,"average":-2.0679515313825692e-25},{"box":320,"results":1,"average":-6.203854594147708e-25},{"box":323,"results":1,"average":-1.0339757656912846e-25},{"box":324,"results":1,"average":-3.101927297073854e-25},{"box":327,"results":1,"average":-5.169878828456423e-26},{"box":328,"results":1,"average":-1.550963648536927e-25},{"box":331,"results":1,"average":-2.5849394142282115e-26},{"box":332,"results":1,"average":-7.754818242684634e-26},{"box":335,"results":1,"average":-1.2924697071141057e-26},{"box":336,"results":1,"average":-3.877409121342317e-26},{"box":339,"results":1,"average":-6.462348535570529e-27},{"box":340,"results":1,"average":-1.9387045606711586e-26},{"box":343,"results":1,"average":-3.2311742677852644e-27},{"box":344,"results":1,"average":-9.693522803355793e-27},{"box":347,"results":1,"average":-1.6155871338926322e-27},{"box":348,"results":1,"average":-4.8467614016778965e-27},{"box":351,"results":1,"average":-8.077935669463161e-28},{"box":352,"results":1,"average":-2.4233807008389483e-27},{"box":355,"results":1,"average":-4.0389678347315804e-28},{"box":356,"results":1,"average":-1.2116903504194741e-27},{"box":359,"results":1,"average":-2.0194839173657902e-28},{"box":360,"results":1,"average":-6.058451752097371e-28},{"box":363,"results":1,"average":-1.0097419586828951e-28},{"box":364,"results":1,"average":-3.0292258760486853e-28},{"box":367,"results":1,"average":-5.048709793414476e-29},{"box":368,"results":1,"average":-1.5146129380243427e-28},{"box":371,"results":1,"average":-2.524354896707238e-29},{"box":372,"results":1,"average":-7.573064690121713e-29},{"box":375,"results":1,"average":-1.262177448353619e-29},{"box":376,"results":1,"average":-3.7865323450608567e-29},{"box":379,"results":1,"average":-6.310887241768095e-30},{"box":380,"results":1,"average":-1.8932661725304283e-29},{"box":383,"results":1,"average":-3.1554436208840472e-30},{"box":384,"results":1,"average":-9.466330862652142e-30},{"box":387,"results":1,"average":-1.5777218104420236e-30},{"box":388,"results":1,"average":-4.733165431326071e-30},{"box":391,"results":1,"average":-7.888609052210118e-31},{"box":392,"results":1,"average":-2.3665827156630354e-30},{"box":395,"results":1,"average":-3.944304526105059e-31},{"box":396,"results":1,"average":-1.1832913578315177e-30},{"box":399,"results":1,"average":-1.9721522630525295e-31},{"box":400,"results":1,"average":-5.9164567891575885e-31},{"box":403,"results":1,"average":-9.860761315262648e-32},{"box":404,"results":1,"average":-2.9582283945787943e-31},{"box":407,"results":1,"average":-4.930380657631324e-32},{"box":408,"results":1,"average":-1.4791141972893971e-31},{"box":411,"results":1,"average":-2.465190328815662e-32},{"box":412,"results":1,"average":-7.395570986446986e-32},{"box":415,"results":1,"average":-1.232595164407831e-32},{"box":416,"results":1,"average":-3.697785493223493e-32},{"box":419,"results":1,"average":-6.162975822039155e-33},{"box":420,"results":1,"average":-1.8488927466117464e-32},{"box":423,"results":1,"average":-3.0814879110195774e-33},{"box":424,"results":1,"average":-9.244463733058732e-33},{"box":427,"results":1,"average":-1.5407439555097887e-33},{"box":428,"results":1,"average":-4.622231866529366e-33},{"box":431,"results":1,"average":-7.703719777548943e-34},{"box":432,"results":1,"average":-2.311115933264683e-33},{"box":435,"results":1,"average":-3.851859888774472e-34},{"box":436,"results":1,"average":-1.1555579666323415e-33},{"box":439,"results":1,"average":-1.925929944387236e-34},{"box":440,"results":1,"average":-5.7777898331617076e-34},{"box":443,"results":1,"average":-9.62964972193618e-35},{"box":444,"results":1,"average":-2.8888949165808538e-34},{"box":447,"results":1,"average":-4.81482486096809e-35},{"box":448,"results":1,"average":-1.4444474582904269e-34},{"box":451,"results":1,"average":-2.407412430484045e-35},{"box":452,"results":1,"average":-7.222237291452134e-35},{"box":455,"results":1,"average":-1.2037062152420224e-35},{"box":456,"results":1,"average":-3.611118645726067e-35},{"box":459,"results":1,"average":-6.018531076210112e-36},{"box":460,"results":1,"average":-1.8055593228630336e-35},{"box":463,"results":1,"average":-3.009265538105056e-36},{"box":464,"results":1,"average":-9.027796614315168e-36},{"box":467,"results":1,"average":-1.504632769052528e-36},{"box":468,"results":1,"average":-4.513898307157584e-36},{"box":471,"results":1,"average":-7.52316384526264e-37},{"box":472,"results":1,"average":-2.256949153578792e-36},{"box":475,"results":1,"average":-3.76158192263132e-37},{"box":476,"results":1,"average":-1.128474576789396e-36},{"box":479,"results":1,"average":-1.88079096131566e-37},{"box":480,"results":1,"average":-5.64237288394698e-37},{"box":483,"results":1,"average":-9.4039548065783e-38},{"box":484,"results":1,"average":-2.82118644197349e-37},{"box":487,"results":1,"average":-4.70197740328915e-38},{"box":488,"results":1,"average":-1.410593220986745e-37},{"box":491,"results":1,"average":-2.350988701644575e-38},{"box":492,"results":1,"average":-7.052966104933725e-38},{"box":495,"results":1,"average":-1.1754943508222875e-38},{"box":496,"results":1,"average":-3.5264830524668625e-38},{"box":499,"results":1,"average":-5.877471754111438e-39},{"box":500,"results":1,"average":-1.7632415262334313e-38},{"box":503,"results":1,"average":-2.938735877055719e-39},{"box":504,"results":1,"average":-8.816207631167156e-39},{"box":507,"results":1,"average":-1.4693679385278594e-39},{"box":508,"results":1,"average":-4.408103815583578e-39},{"box":511,"results":1,"average":-7.346839692639297e-40},{"box":512,"results":1,"average":-2.204051907791789e-39},{"box":515,"results":1,"average":-3.6734198463196485e-40},{"box":516,"results":1,"average":-1.1020259538958945e-39},{"box":519,"results":1,"average":-1.8367099231598242e-40},{"box":520,"results":1,"average":-5.510129769479473e-40},{"box":523,"results":1,"average":-9.183549615799121e-41},{"box":524,"results":1,"average":-2.7550648847397363e-40},{"box":527,"results":1,"average":-4.591774807899561e-41},{"box":528,"results":1,"average":-1.3775324423698682e-40},{"box":531,"results":1,"average":-2.2958874039497803e-41},{"box":532,"results":1,"average":-6.887662211849341e-41},{"box":535,"results":1,"average":-1.1479437019748901e-41},{"box":536,"results":1,"average":-3.4438311059246704e-41},{"box":539,"results":1,"average":-5.739718509874451e-42},{"box":540,"results":1,"average":-1.7219155529623352e-41},{"box":543,"results":1,"average":-2.8698592549372254e-42},{"box":544,"results":1,"average":-8.609577764811676e-42},{"box":547,"results":1,"average":-1.4349296274686127e-42},{"box":548,"results":1,"average":-4.304788882405838e-42},{"box":551,"results":1,"average":-7.174648137343064e-43},{"box":552,"results":1,"average":-2.152394441202919e-42},{"box":555,"results":1,"average":-3.587324068671532e-43},{"box":556,"results":1,"average":-1.0761972206014595e-42},{"box":559,"results":1,"average":-1.793662034335766e-43},{"box":560,"results":1,"average":-5.3809861030072976e-43},{"box":563,"results":1,"average":-8.96831017167883e-44},{"box":564,"results":1,"average":-2.6904930515036488e-43},{"box":567,"results":1,"average":-4.484155085839415e-44},{"box":568,"results":1,"average":-1.3452465257518244e-43},{"box":571,"results":1,"average":-2.2420775429197073e-44},{"box":572,"results":1,"average":-6.726232628759122e-44},{"box":575,"results":1,"average":-1.1210387714598537e-44},{"box":576,"results":1,"average":-3.363116314379561e-44},{"box":579,"results":1,"average":-5.605193857299268e-45},{"box":580,"results":1,"average":-1.6815581571897805e-44},{"box":583,"results":1,"average":-2.802596928649634e-45},{"box":584,"results":1,"average":-8.407790785948902e-45},{"box":587,"results":1,"average":-1.401298464324817e-45},{"box":588,"results":1,"average":-4.203895392974451e-45},{"box":591,"results":1,"average":-7.006492321624085e-46},{"box":592,"results":1,"average":-2.1019476964872256e-45},{"box":595,"results":1,"average":-3.503246160812043e-46}],"waiting":[{"id":301,"box":596}]}