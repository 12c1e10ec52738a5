
460450801 5719 17 2 2408
