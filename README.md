# Households across two censuses

A command that links the people of two transcribed censuses, taken ten years apart.
