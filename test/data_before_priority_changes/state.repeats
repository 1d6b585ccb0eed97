ß/÷tÑMdRàWFLËí*FjÞ*.ðv*‰€)áFaðŸ