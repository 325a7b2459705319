
3081257477 20071 35 2 5035
