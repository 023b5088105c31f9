Commentary on VAT, edition 2
