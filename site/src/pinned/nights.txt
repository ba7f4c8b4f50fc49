monday b0fd68cd 9d755ef6
tuesday 5f2f0c3c 5b998b70
wednesday fba910c7 54af8708
thursday af8c7bb2 5b005541
friday 145d350e 158f61d0
saturday dc54a5ce 386151c4
sunday 2e888489 70141ec9
