Commentary on VAT, edition 4
