ט¯‚םUo¡²קיֳGy,|÷w1.פG¼
ָ¦״´€ִׁ?T