monday cebd558b 92253c65
tuesday 270ca346 1eea85bc
wednesday f454d412 33bc1bc5
thursday 2905490d 85fcddd6
friday d187da9b de7f3add
saturday 41f21e7b 6678cbce
sunday c7fd6f54 715454a6
