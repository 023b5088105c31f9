Commentary on customs duty, edition 1
