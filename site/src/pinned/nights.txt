monday cebd558b 92253c65
tuesday ca1c4b18 bdf5b72a
wednesday 9cc5e573 08753b9b
thursday 2905490d 85fcddd6
friday 78b62c2b 27760bcc
saturday ae9ffd1f 4f2cd871
sunday c7fd6f54 715454a6
