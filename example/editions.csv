document,edition,published,status,file
tax/vat.txt,1,2024-03-01,valid,files/vat-1.txt
tax/vat.txt,2,2025-03-01,valid,files/vat-2.txt
tax/vat.txt,3,2026-03-01,valid,files/vat-3.txt
tax/vat.txt,4,2026-05-01,withdrawn,files/vat-4.txt
trade/duty.txt,1,2024-09-01,valid,files/duty-1.txt
