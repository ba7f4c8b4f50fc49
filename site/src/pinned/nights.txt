monday b0fd68cd f77b829a
tuesday 5f2f0c3c 5b03b9dd
wednesday fba910c7 7303a673
thursday af8c7bb2 fada7000
friday 145d350e 3bd3acf6
saturday dc54a5ce 59b97bd3
sunday 2e888489 82659a7b
