
4250252914 29783 60 2 5112
