Commentary on VAT, edition 1
