
21478514 9649 21 2 5552
