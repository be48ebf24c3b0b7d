
4068478203 4088 11 2 2714
