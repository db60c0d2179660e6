n,a(n)
1,0

2,1.5

3,0.6667

4,1.25

5,0.8

6,1.167

7,0.8571

8,1.125

9,0.8889

10,1.1

11,0.9091

12,1.083

13,0.9231

14,1.071

15,0.9333

16,1.062

17,0.9412

18,1.056

19,0.9474

20,1.05
