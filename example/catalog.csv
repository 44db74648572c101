sku,product,color,size
KM01-R-M,KM01,Merah,M
KM01-R-XL,KM01,Merah,XL
KM01-P-M,KM01,Pink,M
KM01-B-M,KM01,Biru,M
