
3960828714 19405 35 2 4940
