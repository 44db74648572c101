view,main,front,depan,utama
view,back,belakang,blkg
view,size chart,tabel ukuran
color,red,merah,mrh
color,pink,merah muda,merah jambu
color,blue,biru
color,green,hijau
color,black,hitam
color,white,putih
size,M,medium,sedang
size,L,large,besar
size,XXL,2XL
counter,img,dsc
ignore,foto,tampak,warna,ukuran,final,copy,salinan,latar putih
