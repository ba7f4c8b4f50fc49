monday dc60bbd2
tuesday f986a05b
wednesday 5fb50d10
thursday 58d01594
friday 6aa3a0c5
saturday e087d30f
sunday 68ba2f26
