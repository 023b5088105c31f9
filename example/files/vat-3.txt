Commentary on VAT, edition 3
