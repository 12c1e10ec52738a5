ÚMP†+âfd+MSøÅñ2N˜QÆ{*;¡ùß(è˜Ò}¥;w ]