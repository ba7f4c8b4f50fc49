monday 5605564b
tuesday 63049233
wednesday d9b46ba0
thursday f372c94d
friday 3c6d444f
saturday f3c72dd7
sunday 40a9687c
