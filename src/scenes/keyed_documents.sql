-- What the build before the tidying stored for a note, a notice and a write-off, which the admin
-- asked for with the idempotency keys k1, k2 and k4. A key, its request and its answer are stored
-- hashed or encrypted, so these were copied from that build's database.
insert into message values (default, 1, 'a', 1);
insert into attempt values (1, 'A', 1, 1, '2027-03-01T09:00:00+01:00');
insert into assessment values (1, 1, 'pending', 6, 6, 0, 2, 0, 0, 2, 0);
insert into invoice_line values (1, 1, 1, 'A', 1, 2, 2, 'not_billable', 0, 2, 0, 2, 0, 0);
with note as (insert into credit_note values (default, 1, 1, 1, 6, 1, '2027-01-07T20:18:57.242768Z'))
insert into credit_line values (1, 1, 'pending', 6);
with notice as (insert into dispute values (default, 1, 1, 1, 2, 1, '2027-01-07T20:18:57.259115Z'))
insert into dispute_line values (1, 1, 1, 'not_billable', 2);
with given_up as (insert into write_off values (default, 1, 1, 2, 1, '2027-01-07T20:18:57.273450Z'))
insert into write_off_line values (1, 1, 1, 'not_billable', 2);
insert into acted_once (who, status, rank, key, sum, response) values
  ('1', 200, 0, E'\n\nb622ac456d3b78667d92541acf737b82b8a43d8651f06fd1abddff1d97aa9b69',
    '\x8d7038f3e9d6ebbef0cb63e48cf1849bc4c9729b86395e909eda89d5bfab2dfe', decode('
    6b65707431cf228811e218801cb2996a98cdd6dc2695d5138ddeaae9c20b06d52a0b52640e03f2116134fb08
    d12b053752bb7c4cc5c82311d2e73fd16f232832ef66703930214852c567d9a3892668837d4bb42bac21d196
    df6cf5eb1f0bfbde30d55b0251db26b0e484e3b13d3cd2783b612e81708f4d584e469271ada88544a43ed268
    189ea679933ba046b744860122ed9ac7c1bb1da32916a33066c471b660b0778eb83de5778735d34e7e728021
    28ac3391e7c60e', 'hex')),
  ('1', 200, 0, E'\n\nb4725424053750b608a6d4e224a95f28d05aa7262c443471b084ea8060334b07',
    '\x7d393b2a00d3f99cb2eccbff217db1b190b809292970ad2cf0839b0fc7526a48', decode('
    6b65707431d4cc0ea5825994e6792b986f1265953b9dfd93f2eb5a7b8fb1c8c71f335a4e3cfe6aff88fe7e9e
    aee3919fa704eea85f6d0101e49a3ad30d300b99c66f920dc1c1de42e093e00def6f6f7f4a13914f6794f065
    76e9b44bbc3e6027912a84d9790cd4e53793b007e154921c0fe08b00aaa9249a811594a2058e74d97c80832f
    26ba8d9a0cf5b81b0ba8fa8d6075dba62ee7c4626982224b717b53c14409f1706e3a4b6b78737e92534c02ce
    7b135337b2', 'hex')),
  ('1', 200, 0, E'\n\n0ba21d835997a13fa2d95000bde9cb514ee4c6b1f971ccf0b7bb7ea5c8817947',
    '\x483f90832d6ae37450be0c07383b66460e9aa87efbe2abd1fc5756bb23188dfd', decode('
    6b6570743159123d90405d388686c2b383da7c465357d8ad3cffb229be6a80f7f2d167fd4f6a3dddf4d3ab3d
    51b2d1c501184d8c6d2a7f80c139e9c788f8325ded270dca3aac7c4bdcf4f0c96a38a1f67969426f6ef96184
    1ac2d074f532e9e94ddb40d82371f2d4816fe9f703f162292b428efa18f954d9096c690bd982ada0b85e1ac6
    c2bf6c461134b4c80962c06981360535f77637af38c87335d76ba4ae3b8734f95da9', 'hex'))
