id,name,building
1,Computing,Turing Hall
2,History,Old Library
3,Biology,Greenhouse
