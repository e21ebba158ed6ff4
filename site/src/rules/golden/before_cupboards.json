{"seed":8,"day":50,"money":721,"renown":566,"rank":"works","promoted_on":31,"workshop":{"molds":[{"shape":"melon","water":6,"wear":12,"cast_today":3},{"shape":"ring","water":6,"wear":26,"cast_today":2},{"shape":"swan","water":6,"wear":31,"cast_today":2},{"shape":"button","water":6,"wear":35,"cast_today":2},{"shape":"ear","water":6,"wear":39,"cast_today":6},{"shape":"trumpet","water":0,"wear":21,"cast_today":0},{"shape":"melon","water":6,"wear":12,"cast_today":3},{"shape":"ear","water":6,"wear":39,"cast_today":6},{"shape":"ring","water":6,"wear":17,"cast_today":2},{"shape":"onion","water":6,"wear":28,"cast_today":3},{"shape":"swan","water":6,"wear":40,"cast_today":2},{"shape":"ring","water":6,"wear":41,"cast_today":2},{"shape":"trumpet","water":0,"wear":11,"cast_today":0},{"shape":"rope","water":6,"wear":17,"cast_today":2},{"shape":"rope","water":6,"wear":17,"cast_today":2},{"shape":"button","water":6,"wear":33,"cast_today":2},{"shape":"pedestal","water":4,"wear":35,"cast_today":4},{"shape":"melon","water":6,"wear":4,"cast_today":3},{"shape":"bamboo","water":6,"wear":34,"cast_today":6},{"shape":"spire","water":6,"wear":21,"cast_today":2},{"shape":"bamboo","water":6,"wear":35,"cast_today":6},{"shape":"pedestal","water":5,"wear":20,"cast_today":5},{"shape":"onion","water":6,"wear":40,"cast_today":3},{"shape":"ear","water":6,"wear":48,"cast_today":6},{"shape":"garlic","water":6,"wear":27,"cast_today":6},{"shape":"garlic","water":6,"wear":25,"cast_today":6},{"shape":"tulip","water":6,"wear":30,"cast_today":3},{"shape":"dome","water":0,"wear":18,"cast_today":0},{"shape":"collar","water":0,"wear":0,"cast_today":0},{"shape":"pagoda","water":4,"wear":22,"cast_today":0},{"shape":"ear","water":6,"wear":30,"cast_today":6},{"shape":"melon","water":6,"wear":32,"cast_today":3},{"shape":"melon","water":6,"wear":32,"cast_today":3},{"shape":"ear","water":6,"wear":13,"cast_today":6},{"shape":"pedestal","water":5,"wear":35,"cast_today":5},{"shape":"lotus","water":0,"wear":0,"cast_today":0},{"shape":"mermaid","water":0,"wear":0,"cast_today":0},{"shape":"bow","water":0,"wear":0,"cast_today":0},{"shape":"beak","water":0,"wear":0,"cast_today":0}],"shapes":["melon","onion","tulip","mermaid","ring","pedestal","swan","beak","bamboo","button","dome","spire","pagoda","ear","rope","bow","trumpet","collar","garlic","lotus"],"racks":8,"stock":{"cast_count":2942,"loose":[{"serial":2776,"shape":"swan","grade":"crisp"},{"serial":2777,"shape":"swan","grade":"crisp"},{"serial":2778,"shape":"swan","grade":"crisp"},{"serial":2779,"shape":"swan","grade":"crisp"},{"serial":2780,"shape":"swan","grade":"crisp"},{"serial":2781,"shape":"swan","grade":"crisp"},{"serial":2782,"shape":"swan","grade":"crisp"},{"serial":2783,"shape":"swan","grade":"crisp"},{"serial":2784,"shape":"swan","grade":"crisp"},{"serial":2793,"shape":"spire","grade":"crisp"},{"serial":2794,"shape":"spire","grade":"crisp"},{"serial":2795,"shape":"spire","grade":"crisp"},{"serial":2796,"shape":"spire","grade":"crisp"},{"serial":2797,"shape":"spire","grade":"crisp"},{"serial":2798,"shape":"spire","grade":"crisp"},{"serial":2801,"shape":"pagoda","grade":"crisp"},{"serial":2802,"shape":"pagoda","grade":"crisp"},{"serial":2803,"shape":"pagoda","grade":"crisp"},{"serial":2804,"shape":"pagoda","grade":"crisp"},{"serial":2823,"shape":"rope","grade":"crisp"},{"serial":2824,"shape":"rope","grade":"crisp"},{"serial":2825,"shape":"rope","grade":"crisp"},{"serial":2826,"shape":"rope","grade":"crisp"},{"serial":2839,"shape":"melon","grade":"crisp"},{"serial":2840,"shape":"melon","grade":"crisp"},{"serial":2850,"shape":"onion","grade":"crisp"},{"serial":2856,"shape":"ring","grade":"crisp"},{"serial":2857,"shape":"ring","grade":"crisp"},{"serial":2858,"shape":"ring","grade":"crisp"},{"serial":2859,"shape":"ring","grade":"crisp"},{"serial":2865,"shape":"pedestal","grade":"crisp"},{"serial":2866,"shape":"pedestal","grade":"crisp"},{"serial":2870,"shape":"pedestal","grade":"crisp"},{"serial":2871,"shape":"pedestal","grade":"crisp"},{"serial":2872,"shape":"pedestal","grade":"crisp"},{"serial":2873,"shape":"pedestal","grade":"crisp"},{"serial":2874,"shape":"swan","grade":"crisp"},{"serial":2875,"shape":"swan","grade":"crisp"},{"serial":2876,"shape":"swan","grade":"crisp"},{"serial":2877,"shape":"swan","grade":"crisp"},{"serial":2890,"shape":"button","grade":"crisp"},{"serial":2891,"shape":"button","grade":"crisp"},{"serial":2892,"shape":"button","grade":"crisp"},{"serial":2893,"shape":"button","grade":"crisp"},{"serial":2894,"shape":"spire","grade":"crisp"},{"serial":2895,"shape":"spire","grade":"crisp"},{"serial":2908,"shape":"ear","grade":"crisp"},{"serial":2909,"shape":"ear","grade":"crisp"},{"serial":2918,"shape":"ear","grade":"crisp"},{"serial":2919,"shape":"ear","grade":"crisp"},{"serial":2920,"shape":"ear","grade":"soft"},{"serial":2921,"shape":"ear","grade":"crisp"},{"serial":2922,"shape":"ear","grade":"crisp"},{"serial":2923,"shape":"ear","grade":"crisp"},{"serial":2924,"shape":"ear","grade":"crisp"},{"serial":2925,"shape":"ear","grade":"soft"},{"serial":2926,"shape":"rope","grade":"crisp"},{"serial":2927,"shape":"rope","grade":"crisp"},{"serial":2928,"shape":"rope","grade":"crisp"},{"serial":2929,"shape":"rope","grade":"crisp"}],"pieces":[{"order_id":185,"parts":[{"serial":2566,"shape":"tulip","grade":"crisp"},{"serial":2578,"shape":"pedestal","grade":"crisp"},{"serial":2602,"shape":"pagoda","grade":"crisp"},{"serial":2622,"shape":"rope","grade":"crisp"},{"serial":2623,"shape":"rope","grade":"soft"}]},{"order_id":185,"parts":[{"serial":2567,"shape":"tulip","grade":"crisp"},{"serial":2579,"shape":"pedestal","grade":"crisp"},{"serial":2603,"shape":"pagoda","grade":"crisp"},{"serial":2624,"shape":"rope","grade":"crisp"},{"serial":2625,"shape":"rope","grade":"soft"}]},{"order_id":185,"parts":[{"serial":2568,"shape":"tulip","grade":"crisp"},{"serial":2580,"shape":"pedestal","grade":"crisp"},{"serial":2604,"shape":"pagoda","grade":"crisp"},{"serial":2626,"shape":"rope","grade":"soft"},{"serial":2627,"shape":"rope","grade":"soft"}]},{"order_id":185,"parts":[{"serial":2651,"shape":"tulip","grade":"crisp"},{"serial":2581,"shape":"pedestal","grade":"crisp"},{"serial":2605,"shape":"pagoda","grade":"crisp"},{"serial":2628,"shape":"rope","grade":"soft"},{"serial":2629,"shape":"rope","grade":"soft"}]},{"order_id":185,"parts":[{"serial":2764,"shape":"tulip","grade":"crisp"},{"serial":2582,"shape":"pedestal","grade":"crisp"},{"serial":2606,"shape":"pagoda","grade":"crisp"},{"serial":2727,"shape":"rope","grade":"crisp"},{"serial":2728,"shape":"rope","grade":"crisp"}]},{"order_id":185,"parts":[{"serial":2765,"shape":"tulip","grade":"crisp"},{"serial":2583,"shape":"pedestal","grade":"crisp"},{"serial":2607,"shape":"pagoda","grade":"crisp"},{"serial":2729,"shape":"rope","grade":"crisp"},{"serial":2730,"shape":"rope","grade":"crisp"}]},{"order_id":185,"parts":[{"serial":2766,"shape":"tulip","grade":"crisp"},{"serial":2584,"shape":"pedestal","grade":"crisp"},{"serial":2695,"shape":"pagoda","grade":"crisp"},{"serial":2815,"shape":"rope","grade":"crisp"},{"serial":2816,"shape":"rope","grade":"crisp"}]},{"order_id":189,"parts":[{"serial":2748,"shape":"melon","grade":"crisp"},{"serial":2667,"shape":"ring","grade":"crisp"},{"serial":2692,"shape":"button","grade":"crisp"},{"serial":2723,"shape":"ear","grade":"crisp"},{"serial":2724,"shape":"ear","grade":"crisp"}]},{"order_id":189,"parts":[{"serial":2749,"shape":"melon","grade":"crisp"},{"serial":2668,"shape":"ring","grade":"crisp"},{"serial":2693,"shape":"button","grade":"crisp"},{"serial":2725,"shape":"ear","grade":"crisp"},{"serial":2726,"shape":"ear","grade":"soft"}]},{"order_id":189,"parts":[{"serial":2750,"shape":"melon","grade":"crisp"},{"serial":2669,"shape":"ring","grade":"crisp"},{"serial":2694,"shape":"button","grade":"crisp"},{"serial":2805,"shape":"ear","grade":"crisp"},{"serial":2806,"shape":"ear","grade":"crisp"}]},{"order_id":189,"parts":[{"serial":2751,"shape":"melon","grade":"crisp"},{"serial":2767,"shape":"ring","grade":"crisp"},{"serial":2785,"shape":"button","grade":"crisp"},{"serial":2807,"shape":"ear","grade":"crisp"},{"serial":2808,"shape":"ear","grade":"crisp"}]},{"order_id":189,"parts":[{"serial":2752,"shape":"melon","grade":"crisp"},{"serial":2768,"shape":"ring","grade":"crisp"},{"serial":2786,"shape":"button","grade":"crisp"},{"serial":2809,"shape":"ear","grade":"crisp"},{"serial":2810,"shape":"ear","grade":"crisp"}]},{"order_id":189,"parts":[{"serial":2753,"shape":"melon","grade":"crisp"},{"serial":2769,"shape":"ring","grade":"crisp"},{"serial":2787,"shape":"button","grade":"crisp"},{"serial":2811,"shape":"ear","grade":"crisp"},{"serial":2812,"shape":"ear","grade":"crisp"}]},{"order_id":189,"parts":[{"serial":2754,"shape":"melon","grade":"crisp"},{"serial":2770,"shape":"ring","grade":"crisp"},{"serial":2788,"shape":"button","grade":"crisp"},{"serial":2813,"shape":"ear","grade":"crisp"},{"serial":2814,"shape":"ear","grade":"crisp"}]},{"order_id":197,"parts":[{"serial":2755,"shape":"melon","grade":"crisp"},{"serial":2585,"shape":"pedestal","grade":"crisp"},{"serial":2930,"shape":"garlic","grade":"crisp"},{"serial":2878,"shape":"bamboo","grade":"crisp"},{"serial":2896,"shape":"ear","grade":"crisp"}]},{"order_id":197,"parts":[{"serial":2756,"shape":"melon","grade":"crisp"},{"serial":2586,"shape":"pedestal","grade":"crisp"},{"serial":2931,"shape":"garlic","grade":"crisp"},{"serial":2879,"shape":"bamboo","grade":"crisp"},{"serial":2897,"shape":"ear","grade":"crisp"}]},{"order_id":197,"parts":[{"serial":2757,"shape":"melon","grade":"crisp"},{"serial":2670,"shape":"pedestal","grade":"crisp"},{"serial":2932,"shape":"garlic","grade":"crisp"},{"serial":2880,"shape":"bamboo","grade":"crisp"},{"serial":2898,"shape":"ear","grade":"crisp"}]},{"order_id":197,"parts":[{"serial":2830,"shape":"melon","grade":"crisp"},{"serial":2671,"shape":"pedestal","grade":"crisp"},{"serial":2933,"shape":"garlic","grade":"crisp"},{"serial":2881,"shape":"bamboo","grade":"crisp"},{"serial":2899,"shape":"ear","grade":"crisp"}]},{"order_id":197,"parts":[{"serial":2831,"shape":"melon","grade":"crisp"},{"serial":2672,"shape":"pedestal","grade":"crisp"},{"serial":2934,"shape":"garlic","grade":"crisp"},{"serial":2882,"shape":"bamboo","grade":"crisp"},{"serial":2900,"shape":"ear","grade":"crisp"}]},{"order_id":197,"parts":[{"serial":2832,"shape":"melon","grade":"crisp"},{"serial":2673,"shape":"pedestal","grade":"crisp"},{"serial":2935,"shape":"garlic","grade":"crisp"},{"serial":2883,"shape":"bamboo","grade":"crisp"},{"serial":2901,"shape":"ear","grade":"crisp"}]},{"order_id":197,"parts":[{"serial":2833,"shape":"melon","grade":"crisp"},{"serial":2674,"shape":"pedestal","grade":"crisp"},{"serial":2936,"shape":"garlic","grade":"crisp"},{"serial":2884,"shape":"bamboo","grade":"crisp"},{"serial":2902,"shape":"ear","grade":"crisp"}]},{"order_id":197,"parts":[{"serial":2834,"shape":"melon","grade":"crisp"},{"serial":2860,"shape":"pedestal","grade":"crisp"},{"serial":2937,"shape":"garlic","grade":"crisp"},{"serial":2885,"shape":"bamboo","grade":"crisp"},{"serial":2903,"shape":"ear","grade":"crisp"}]},{"order_id":197,"parts":[{"serial":2835,"shape":"melon","grade":"crisp"},{"serial":2861,"shape":"pedestal","grade":"crisp"},{"serial":2938,"shape":"garlic","grade":"crisp"},{"serial":2886,"shape":"bamboo","grade":"crisp"},{"serial":2904,"shape":"ear","grade":"crisp"}]},{"order_id":197,"parts":[{"serial":2836,"shape":"melon","grade":"crisp"},{"serial":2862,"shape":"pedestal","grade":"crisp"},{"serial":2939,"shape":"garlic","grade":"crisp"},{"serial":2887,"shape":"bamboo","grade":"crisp"},{"serial":2905,"shape":"ear","grade":"soft"}]},{"order_id":197,"parts":[{"serial":2837,"shape":"melon","grade":"crisp"},{"serial":2863,"shape":"pedestal","grade":"crisp"},{"serial":2940,"shape":"garlic","grade":"crisp"},{"serial":2888,"shape":"bamboo","grade":"crisp"},{"serial":2906,"shape":"ear","grade":"crisp"}]},{"order_id":197,"parts":[{"serial":2838,"shape":"melon","grade":"crisp"},{"serial":2864,"shape":"pedestal","grade":"crisp"},{"serial":2941,"shape":"garlic","grade":"crisp"},{"serial":2889,"shape":"bamboo","grade":"crisp"},{"serial":2907,"shape":"ear","grade":"crisp"}]},{"order_id":185,"parts":[{"serial":2851,"shape":"tulip","grade":"crisp"},{"serial":2867,"shape":"pedestal","grade":"crisp"},{"serial":2696,"shape":"pagoda","grade":"crisp"},{"serial":2817,"shape":"rope","grade":"crisp"},{"serial":2818,"shape":"rope","grade":"crisp"}]},{"order_id":185,"parts":[{"serial":2852,"shape":"tulip","grade":"crisp"},{"serial":2868,"shape":"pedestal","grade":"crisp"},{"serial":2799,"shape":"pagoda","grade":"crisp"},{"serial":2819,"shape":"rope","grade":"crisp"},{"serial":2820,"shape":"rope","grade":"crisp"}]},{"order_id":185,"parts":[{"serial":2853,"shape":"tulip","grade":"crisp"},{"serial":2869,"shape":"pedestal","grade":"crisp"},{"serial":2800,"shape":"pagoda","grade":"crisp"},{"serial":2821,"shape":"rope","grade":"crisp"},{"serial":2822,"shape":"rope","grade":"crisp"}]},{"order_id":189,"parts":[{"serial":2841,"shape":"melon","grade":"crisp"},{"serial":2771,"shape":"ring","grade":"crisp"},{"serial":2789,"shape":"button","grade":"crisp"},{"serial":2910,"shape":"ear","grade":"soft"},{"serial":2911,"shape":"ear","grade":"crisp"}]},{"order_id":189,"parts":[{"serial":2842,"shape":"melon","grade":"crisp"},{"serial":2772,"shape":"ring","grade":"crisp"},{"serial":2790,"shape":"button","grade":"crisp"},{"serial":2912,"shape":"ear","grade":"crisp"},{"serial":2913,"shape":"ear","grade":"crisp"}]},{"order_id":189,"parts":[{"serial":2843,"shape":"melon","grade":"crisp"},{"serial":2854,"shape":"ring","grade":"crisp"},{"serial":2791,"shape":"button","grade":"crisp"},{"serial":2914,"shape":"ear","grade":"crisp"},{"serial":2915,"shape":"ear","grade":"soft"}]},{"order_id":189,"parts":[{"serial":2844,"shape":"melon","grade":"crisp"},{"serial":2855,"shape":"ring","grade":"crisp"},{"serial":2792,"shape":"button","grade":"crisp"},{"serial":2916,"shape":"ear","grade":"crisp"},{"serial":2917,"shape":"ear","grade":"crisp"}]}]},"orders":[{"id":197,"buyer":"hotel","product":{"form":"ewer","body":"melon","foot":"pedestal","top":"garlic","spout":"bamboo","handle":"ear"},"quantity":14,"price":34,"due":51,"made":12},{"id":185,"buyer":"emporium","product":{"form":"urn","body":"tulip","foot":"pedestal","top":"pagoda","handle":"rope"},"quantity":14,"price":33,"due":52,"made":10},{"id":189,"buyer":"apothecary","product":{"form":"urn","body":"melon","foot":"ring","top":"button","handle":"ear"},"quantity":19,"price":11,"due":53,"made":11},{"id":192,"buyer":"hotel","product":{"form":"teapot","body":"onion","foot":"ring","top":"spire","spout":"swan","handle":"rope"},"quantity":13,"price":22,"due":54,"made":0}]},"offers":[{"id":200,"buyer":"florist","product":{"form":"urn","body":"tulip","foot":"ring","top":"pagoda","handle":"ear"},"quantity":19,"price":33,"due":53,"made":0},{"id":201,"buyer":"grocer","product":{"form":"urn","body":"melon","foot":"pedestal","top":"button","handle":"ear"},"quantity":16,"price":12,"due":54,"made":0},{"id":202,"buyer":"apothecary","product":{"form":"urn","body":"melon","foot":"pedestal","top":"spire","handle":"ear"},"quantity":20,"price":18,"due":53,"made":0},{"id":203,"buyer":"fairground","product":{"form":"vase","body":"melon","foot":"pedestal","top":"garlic"},"quantity":17,"price":12,"due":56,"made":0}],"shipped_today":[{"order":{"id":183,"buyer":"emporium","product":{"form":"urn","body":"onion","foot":"ring","top":"button","handle":"ear"},"quantity":11,"price":17,"due":51,"made":11},"day":50,"pieces":[{"order_id":183,"parts":[{"serial":2758,"shape":"onion","grade":"crisp"},{"serial":2656,"shape":"ring","grade":"crisp"},{"serial":2596,"shape":"button","grade":"crisp"},{"serial":2701,"shape":"ear","grade":"crisp"},{"serial":2702,"shape":"ear","grade":"crisp"}]},{"order_id":183,"parts":[{"serial":2759,"shape":"onion","grade":"crisp"},{"serial":2657,"shape":"ring","grade":"crisp"},{"serial":2597,"shape":"button","grade":"crisp"},{"serial":2703,"shape":"ear","grade":"crisp"},{"serial":2704,"shape":"ear","grade":"crisp"}]},{"order_id":183,"parts":[{"serial":2760,"shape":"onion","grade":"crisp"},{"serial":2658,"shape":"ring","grade":"crisp"},{"serial":2598,"shape":"button","grade":"crisp"},{"serial":2705,"shape":"ear","grade":"crisp"},{"serial":2706,"shape":"ear","grade":"crisp"}]},{"order_id":183,"parts":[{"serial":2761,"shape":"onion","grade":"crisp"},{"serial":2659,"shape":"ring","grade":"crisp"},{"serial":2599,"shape":"button","grade":"crisp"},{"serial":2707,"shape":"ear","grade":"crisp"},{"serial":2708,"shape":"ear","grade":"crisp"}]},{"order_id":183,"parts":[{"serial":2762,"shape":"onion","grade":"crisp"},{"serial":2660,"shape":"ring","grade":"crisp"},{"serial":2600,"shape":"button","grade":"crisp"},{"serial":2709,"shape":"ear","grade":"crisp"},{"serial":2710,"shape":"ear","grade":"crisp"}]},{"order_id":183,"parts":[{"serial":2763,"shape":"onion","grade":"crisp"},{"serial":2661,"shape":"ring","grade":"crisp"},{"serial":2601,"shape":"button","grade":"crisp"},{"serial":2711,"shape":"ear","grade":"crisp"},{"serial":2712,"shape":"ear","grade":"crisp"}]},{"order_id":183,"parts":[{"serial":2845,"shape":"onion","grade":"crisp"},{"serial":2662,"shape":"ring","grade":"crisp"},{"serial":2687,"shape":"button","grade":"crisp"},{"serial":2713,"shape":"ear","grade":"crisp"},{"serial":2714,"shape":"ear","grade":"crisp"}]},{"order_id":183,"parts":[{"serial":2846,"shape":"onion","grade":"crisp"},{"serial":2663,"shape":"ring","grade":"crisp"},{"serial":2688,"shape":"button","grade":"crisp"},{"serial":2715,"shape":"ear","grade":"crisp"},{"serial":2716,"shape":"ear","grade":"crisp"}]},{"order_id":183,"parts":[{"serial":2847,"shape":"onion","grade":"crisp"},{"serial":2664,"shape":"ring","grade":"crisp"},{"serial":2689,"shape":"button","grade":"crisp"},{"serial":2717,"shape":"ear","grade":"crisp"},{"serial":2718,"shape":"ear","grade":"crisp"}]},{"order_id":183,"parts":[{"serial":2848,"shape":"onion","grade":"crisp"},{"serial":2665,"shape":"ring","grade":"crisp"},{"serial":2690,"shape":"button","grade":"crisp"},{"serial":2719,"shape":"ear","grade":"crisp"},{"serial":2720,"shape":"ear","grade":"crisp"}]},{"order_id":183,"parts":[{"serial":2849,"shape":"onion","grade":"crisp"},{"serial":2666,"shape":"ring","grade":"crisp"},{"serial":2691,"shape":"button","grade":"crisp"},{"serial":2721,"shape":"ear","grade":"soft"},{"serial":2722,"shape":"ear","grade":"crisp"}]}],"scarcest":"onion"}],"ledger":[{"order_id":183,"day":50,"buyer":"Lindqvist's Emporium","product":"Onion urn","ordered":11,"sent":11,"pay":180,"renown":11},{"order_id":188,"day":49,"buyer":"Pier Fairground","product":"Melon ewer","ordered":15,"sent":15,"pay":210,"renown":15},{"order_id":172,"day":48,"buyer":"Willow Tea Rooms","product":"Onion teapot","ordered":10,"sent":10,"pay":189,"renown":10},{"order_id":173,"day":48,"buyer":"Railway Canteen","product":"Melon teapot","ordered":11,"sent":11,"pay":143,"renown":11},{"order_id":175,"day":47,"buyer":"Pier Fairground","product":"Onion ewer","ordered":11,"sent":11,"pay":165,"renown":11},{"order_id":170,"day":47,"buyer":"Okafor's Apothecary","product":"Melon urn","ordered":17,"sent":17,"pay":213,"renown":17},{"order_id":169,"day":46,"buyer":"Lindqvist's Emporium","product":"Melon amphora","ordered":17,"sent":17,"pay":326,"renown":17},{"order_id":171,"day":45,"buyer":"Pier Fairground","product":"Melon ewer","ordered":18,"sent":18,"pay":288,"renown":18},{"order_id":156,"day":45,"buyer":"Fern & Foxglove","product":"Onion amphora","ordered":17,"sent":17,"pay":289,"renown":17},{"order_id":160,"day":44,"buyer":"Willow Tea Rooms","product":"Melon jug","ordered":13,"sent":13,"pay":134,"renown":13},{"order_id":157,"day":43,"buyer":"Pruitt's Grocery","product":"Tulip urn","ordered":12,"sent":12,"pay":192,"renown":12},{"order_id":167,"day":43,"buyer":"Lindqvist's Emporium","product":"Melon urn","ordered":14,"sent":14,"pay":322,"renown":14},{"order_id":152,"day":42,"buyer":"Railway Canteen","product":"Onion teapot","ordered":12,"sent":12,"pay":192,"renown":12},{"order_id":144,"day":41,"buyer":"Pier Fairground","product":"Melon ewer","ordered":17,"sent":17,"pay":272,"renown":17},{"order_id":141,"day":40,"buyer":"Pier Fairground","product":"Onion ewer","ordered":11,"sent":11,"pay":187,"renown":11},{"order_id":142,"day":39,"buyer":"Willow Tea Rooms","product":"Melon jug","ordered":10,"sent":10,"pay":147,"renown":10},{"order_id":137,"day":38,"buyer":"Pier Fairground","product":"Melon ewer","ordered":12,"sent":12,"pay":168,"renown":12},{"order_id":129,"day":38,"buyer":"Willow Tea Rooms","product":"Onion teapot","ordered":12,"sent":12,"pay":231,"renown":12},{"order_id":132,"day":37,"buyer":"Lindqvist's Emporium","product":"Melon amphora","ordered":14,"sent":14,"pay":252,"renown":14},{"order_id":122,"day":36,"buyer":"Fern & Foxglove","product":"Onion amphora","ordered":8,"sent":8,"pay":136,"renown":8},{"order_id":131,"day":35,"buyer":"The Grand Hotel","product":"Onion teapot","ordered":11,"sent":11,"pay":214,"renown":11},{"order_id":126,"day":35,"buyer":"Pier Fairground","product":"Melon ewer","ordered":20,"sent":20,"pay":360,"renown":20},{"order_id":123,"day":33,"buyer":"Willow Tea Rooms","product":"Onion teapot","ordered":7,"sent":7,"pay":98,"renown":7},{"order_id":113,"day":33,"buyer":"Fern & Foxglove","product":"Melon vase","ordered":7,"sent":7,"pay":51,"renown":7},{"order_id":112,"day":32,"buyer":"Okafor's Apothecary","product":"Onion urn","ordered":7,"sent":7,"pay":122,"renown":7},{"order_id":110,"day":32,"buyer":"Pier Fairground","product":"Melon ewer","ordered":11,"sent":11,"pay":154,"renown":11},{"order_id":107,"day":31,"buyer":"Okafor's Apothecary","product":"Melon ewer","ordered":11,"sent":11,"pay":198,"renown":11},{"order_id":104,"day":31,"buyer":"Willow Tea Rooms","product":"Onion teapot","ordered":7,"sent":7,"pay":126,"renown":7},{"order_id":102,"day":30,"buyer":"Willow Tea Rooms","product":"Melon teapot","ordered":13,"sent":13,"pay":195,"renown":13},{"order_id":99,"day":29,"buyer":"Lindqvist's Emporium","product":"Onion urn","ordered":11,"sent":11,"pay":231,"renown":11},{"order_id":95,"day":29,"buyer":"The Grand Hotel","product":"Melon ewer","ordered":7,"sent":7,"pay":126,"renown":7},{"order_id":94,"day":28,"buyer":"Pier Fairground","product":"Melon amphora","ordered":7,"sent":7,"pay":84,"renown":7},{"order_id":90,"day":27,"buyer":"The Grand Hotel","product":"Melon teapot","ordered":14,"sent":14,"pay":183,"renown":14},{"order_id":77,"day":25,"buyer":"Fern & Foxglove","product":"Melon vase","ordered":10,"sent":10,"pay":75,"renown":10},{"order_id":86,"day":24,"buyer":"Lindqvist's Emporium","product":"Melon urn","ordered":7,"sent":7,"pay":105,"renown":7},{"order_id":82,"day":24,"buyer":"The Grand Hotel","product":"Melon teapot","ordered":14,"sent":14,"pay":217,"renown":14},{"order_id":73,"day":22,"buyer":"Pruitt's Grocery","product":"Melon urn","ordered":11,"sent":11,"pay":121,"renown":11},{"order_id":69,"day":22,"buyer":"Railway Canteen","product":"Onion teapot","ordered":6,"sent":6,"pay":78,"renown":6},{"order_id":70,"day":21,"buyer":"Pier Fairground","product":"Melon ewer","ordered":7,"sent":7,"pay":84,"renown":7},{"order_id":64,"day":20,"buyer":"Railway Canteen","product":"Melon teapot","ordered":5,"sent":5,"pay":50,"renown":5},{"order_id":60,"day":19,"buyer":"Lindqvist's Emporium","product":"Melon urn","ordered":9,"sent":9,"pay":153,"renown":9},{"order_id":56,"day":19,"buyer":"Fern & Foxglove","product":"Onion amphora","ordered":6,"sent":6,"pay":105,"renown":6},{"order_id":65,"day":18,"buyer":"Fern & Foxglove","product":"Melon vase","ordered":4,"sent":4,"pay":25,"renown":4},{"order_id":54,"day":17,"buyer":"Pruitt's Grocery","product":"Melon urn","ordered":9,"sent":9,"pay":81,"renown":9},{"order_id":44,"day":17,"buyer":"Pier Fairground","product":"Onion vase","ordered":8,"sent":7,"pay":45,"renown":-1},{"order_id":46,"day":16,"buyer":"Fern & Foxglove","product":"Melon vase","ordered":8,"sent":8,"pay":51,"renown":8},{"order_id":42,"day":14,"buyer":"Pier Fairground","product":"Melon ewer","ordered":5,"sent":5,"pay":55,"renown":5},{"order_id":53,"day":14,"buyer":"Okafor's Apothecary","product":"Melon ewer","ordered":6,"sent":6,"pay":83,"renown":6},{"order_id":37,"day":14,"buyer":"The Grand Hotel","product":"Onion ewer","ordered":8,"sent":8,"pay":232,"renown":8},{"order_id":29,"day":13,"buyer":"Pruitt's Grocery","product":"Melon jar","ordered":5,"sent":5,"pay":30,"renown":5},{"order_id":25,"day":12,"buyer":"Okafor's Apothecary","product":"Melon ewer","ordered":6,"sent":6,"pay":75,"renown":6},{"order_id":34,"day":11,"buyer":"Willow Tea Rooms","product":"Onion jug","ordered":6,"sent":6,"pay":116,"renown":6},{"order_id":24,"day":10,"buyer":"Fern & Foxglove","product":"Melon vase","ordered":4,"sent":4,"pay":32,"renown":4},{"order_id":20,"day":9,"buyer":"Pruitt's Grocery","product":"Melon jar","ordered":6,"sent":6,"pay":36,"renown":6},{"order_id":12,"day":8,"buyer":"Railway Canteen","product":"Melon jug","ordered":6,"sent":6,"pay":54,"renown":6},{"order_id":13,"day":7,"buyer":"Okafor's Apothecary","product":"Melon urn","ordered":5,"sent":5,"pay":55,"renown":5},{"order_id":9,"day":6,"buyer":"Okafor's Apothecary","product":"Melon ewer","ordered":4,"sent":4,"pay":52,"renown":4},{"order_id":8,"day":5,"buyer":"Lindqvist's Emporium","product":"Melon teapot","ordered":4,"sent":4,"pay":64,"renown":4},{"order_id":5,"day":4,"buyer":"Okafor's Apothecary","product":"Melon jar","ordered":5,"sent":5,"pay":35,"renown":5},{"order_id":4,"day":3,"buyer":"Railway Canteen","product":"Melon jug","ordered":6,"sent":6,"pay":54,"renown":6}]}