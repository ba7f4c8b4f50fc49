monday cebd558b 92d30114
tuesday 270ca346 1eea85bc
wednesday f454d412 01aefc36
thursday 2905490d 85fcddd6
friday d187da9b 2849fed2
saturday 41f21e7b 2ffe3cf6
sunday c7fd6f54 715454a6
