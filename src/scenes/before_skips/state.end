
2906351774 7163 22 2 5939
