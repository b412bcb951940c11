badminton
supporter
supportive
