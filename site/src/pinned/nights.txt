monday b0fd68cd f701af3e
tuesday 5f2f0c3c c2fc51b2
wednesday fba910c7 b0196b6e
thursday af8c7bb2 5b005541
friday 145d350e ec4a0c4c
saturday dc54a5ce 09aa1b94
sunday 2e888489 c8004b8d
