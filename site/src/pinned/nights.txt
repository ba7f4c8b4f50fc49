monday b0fd68cd 92253c65
tuesday 5f2f0c3c bdf5b72a
wednesday fba910c7 08753b9b
thursday af8c7bb2 85fcddd6
friday 145d350e 27760bcc
saturday dc54a5ce 4f2cd871
sunday 2e888489 715454a6
